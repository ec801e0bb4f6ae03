// Feeds, pages and parts of reports for the tests that run the whole program.
import ../samples { meta, object, offer_at, product }

pub const strictly = "--strict feed.xml site"
pub const all_is_well = "1 page, 1 feed item (1 matched, 0 unmatched), 0 disagreements\n"
pub const both_agree = "1 page, 2 feed items (2 matched, 0 unmatched), 0 disagreements\n"

pub const neither_in_page = """
  Not in every source
  -------------------
  Kenya Nyeri (250 g, one-time): not found in the page
  Kenya Nyeri (1 kg, one-time): not found in the page

  """

pub fn feed_of(items: [Text]) -> Text {
  "<rss xmlns:g='http://base.google.com/ns/1.0'><channel>\n{items.join("\n")}</channel></rss>"
}

pub fn feed_item(id: Str, title: Str, price: Str, stock: Str = "in_stock") -> Text {
  "<item><g:id>{id}</g:id><title>{title}</title><g:price>{price} USD</g:price>"
    + "<g:availability>{stock}</g:availability></item>"
}

pub fn with_field(item: Text, name: Str, value: Str) -> Text {
  item.replace("</item>", "<{name}>{value}</{name}></item>")
}

pub fn one_size() -> Text { feed_of([feed_item("K250", "Kenya Nyeri - 250g", "18.00")]) }

pub fn two_sizes() -> Text {
  feed_of([
    feed_item("K250", "Kenya Nyeri - 250g", "18.00"),
    feed_item("K1", "Kenya Nyeri - 1kg", "55.00"),
  ])
}

pub fn two_sizes_and(item: Text) -> Text { two_sizes().replace("</channel>", "\n{item}</channel>") }

pub const two_prices = "<ul><li>250g $18.00</li>\n<li>1kg $55.00</li></ul>"

// The title is on line 2, or on line 1 if no Product is around it. Each of `lines` follows it, and
// then each of `embedded`.
pub fn nyeri_page(lines: [Str], embedded: [Text], in_product: Bool = true) -> Text {
  body = "<h1>Kenya Nyeri</h1>\n{lines.join("\n")}\n{embedded.join("\n")}"
  if not in_product { return body }

  "<main itemscope itemtype='https://schema.org/Product'>\n{body}\n</main>\n"
}

pub fn microdata_offer(name: Str, price: Str, stock: Str = "InStock") -> Text {
  availability = "\n<link itemprop=availability href='https://schema.org/{stock}'>"
  offer_at(price, [meta("name", name), meta("priceCurrency", "USD"), availability])
}

pub const small = "'name': '250g'"
pub const large = "'name': '1kg'"

// It's on a line of its own.
pub fn json_ld_offer(identity: Str, price: Str, stock: Str = "InStock") -> Text {
  availability = "'availability': 'https://schema.org/{stock}'"
  "\n" + object("Offer", [identity, "'price': {price}", "'priceCurrency': 'USD'", availability])
}

pub fn both_offers() -> List<Text> { [json_ld_offer(small, "18"), json_ld_offer(large, "55")] }

pub fn selling(offers: [Text], name: Str = "Kenya Nyeri", more: [Text] = []) -> Text {
  product(name, more + ["'offers': [{offers.join(",")}]"])
}
