fn read_today(source: Str) -> List<Item> {
  read("feed.xml", source, time.parse("2027-01-07T12:00:00Z") else panic("that's a time"))
}

fn item_with(fields: Str) -> Item {
  head = `<rss xmlns:g="http://base.google.com/ns/1.0"><channel>`
  read_today("{head}\n<item>{fields}</item></channel></rss>")[0]
}

test "an RSS item" {
  item = item_with("""
    <g:id>ken-250</g:id> <g:gtin>012345678905</g:gtin> <link>https://shop.example/kenya</link>
    <title>Kenya - 250g - Whole bean</title> <description>Subscribe for 1kg of espresso</description>
    <g:shipping><g:price>5.00 USD</g:price></g:shipping> <g:shipping_weight>300 g</g:shipping_weight>
    <g:price>18.00 USD</g:price> <g:availability>In Stock</g:availability>
    """)
  expect item.name == ["kenya"] and item.link == "https://shop.example/kenya"
  expect "{item.offer.location} {item.offer.variant}" == "feed.xml:2:1 250 g, whole bean, one-time"
  expect item.offer.codes == ["KEN-250", "00012345678905"]
  expect item.offer.price == Price { amount: 18, currency: "USD" }
  expect item.offer.availability == :in_stock and item.problems.is_empty()
}

test "an Atom entry" {
  items = read_today("""
    <feed xmlns="http://www.w3.org/2005/Atom" xmlns:g="http://base.google.com/ns/1.0">
    <entry><id>tag:1</id><g:id>K</g:id><link rel="enclosure" href="/k.png"/><link href="/kenya"/></entry>
    </feed>
    """)
  expect items.size == 1 and items[0].link == "/kenya" and items[0].offer.codes.has("K")
}

fn detail(name: Str, value: Str) -> Text {
  fields =
    "<g:attribute_name>{name}</g:attribute_name><g:attribute_value>{value}</g:attribute_value>"
  "<g:product_detail>{fields}</g:product_detail>"
}

test "a variant may be given in fields" {
  details = detail("Grind", "Filter") + detail("Roast", "Espresso") + detail("Frequency", "2 weeks")
  item = item_with("<g:unit_pricing_measure>1 kg</g:unit_pricing_measure>{details}")
  expect "{item.offer.variant}" == "1 kg, filter, subscription every 2 weeks"
}

test "a subscription costs its recurring amount" {
  item = item_with("""
    <g:price>0 USD</g:price> <g:subscription_cost><g:period>month</g:period>
    <g:period_length>2</g:period_length><g:amount>16 USD</g:amount></g:subscription_cost>
    """)
  expect item.offer.variant.terms == :subscription(:months(2)) and item.offer.price?.amount == 16
}

fn price_with_sale(period: Str) -> Price? {
  dates = "<g:sale_price_effective_date>{period}</g:sale_price_effective_date>"
  item_with("<g:price>18 USD</g:price><g:sale_price>15 USD</g:sale_price>{dates}").offer.price
}

test "a sale price counts only while the sale runs" {
  running = each("", "2027-01-01/2027-01-07", "2027-01-07T13:00+0100/2027-01-07T04:00:00-08:00")
  expect price_with_sale(running)?.amount == 15
  expect price_with_sale("2026-12-01/2027-01-07T11:59Z")?.amount == 18
  expect price_with_sale("2027-01-08/9999-12-31")?.amount == 18
  expect price_with_sale("January") is none
}

test "an item with unreadable fields is kept, with its problems" {
  item = item_with("<g:price>call us</g:price>")
  expect item.problems.map(problem => problem.message)
    == ["price is missing or unreadable", "availability is missing or unreadable"]
}

test "other XML is refused" { expect read_today("<urlset/>") fails Malformed { .. } }

test "each of the feed's availabilities" {
  (word, availability) = each(
    ("in_stock", Availability.in_stock),
    ("limited availability", Availability.in_stock),
    ("out_of_stock", Availability.out_of_stock),
    ("discontinued", Availability.out_of_stock),
    ("preorder", Availability.preorder),
    ("backorder", Availability.backorder),
  )
  expect item_with("<g:availability>{word}</g:availability>").offer.availability == availability
}

test "a recurring cost is a subscription's, whatever is said of its period" {
  (period, terms) = each(("month", "subscription every month"), ("", "subscription"))
  cost = "<g:period>{period}</g:period><g:amount>16 USD</g:amount>"
  item = item_with("<title>Kenya 1kg</title><g:subscription_cost>{cost}</g:subscription_cost>")
  expect "{item.offer.variant}" == "1 kg, {terms}"
}

test "a sale whose start or end can't be read has no price" {
  expect price_with_sale(each("soon/2027-01-09", "2027-01-01/later")) is none
}

test "a price may have its thousands separated" {
  written = each("1 250.00 SEK", "1'250.00 SEK", "SEK 1&#160;250,00", "1&#x202f;250")
  expect item_with("<g:price>{written}</g:price>").offer.price?.amount == 1250
}

test "an item is as many bags as it says, wherever it says so, and never some other number" {
  (title, in_title) = each(
    ("Kenya", 1),
    ("Kenya 250g", 1),
    ("Kenya 6-pack", 6),
    ("Kenya, case of six", 6),
    ("Kenya 250g (pack of 6)", 6),
    ("Kenya 6 x 250g", 6),
    ("Kenya 4 x 250g", 4),
  )
  (fields, in_fields) = each(
    ("<g:size>250g</g:size>", 1),
    ("<g:size>6 x 250g</g:size>", 6),
    ("<g:size>4-pack</g:size><g:product_weight>250 g</g:product_weight>", 4),
    ("<g:unit_pricing_measure>250 g</g:unit_pricing_measure>", 1),
    (detail("Size", "250g"), 1),
  )
  for (multipack, stated) in [("", 1), ("0", 1), ("1", 1), (" 6 ", 6), ("4", 4)] {
    xml = "<title>{title}</title>{fields}<g:multipack>{multipack}</g:multipack>"
    variant = item_with(xml).offer.variant
    counts = Set.of([in_title, in_fields, stated].filter(count => count > 1)).keys()
    size = match counts[..] {
      [] => "250 g"
      [count] => "{count} x 250 g"
      else => "no size"
    }

    expect (xml, "{variant}") == (xml, "{size}, one-time")
    expect variant.differs_in_size(describe("250g").variant()) == not counts.is_empty()
  }
}

test "not even a code could match an unreadable multipack with one bag" {
  multipack = each("many", "-6", "6.5", "6 bags", "99999999999999999999")
  title = each("Kenya 250g", "Kenya 6 x 250g")
  variant = item_with("<title>{title}</title><g:multipack>{multipack}</g:multipack>").offer.variant
  expect variant.bag is none
  for other in ["250g", "1kg", "6 x 1kg"] {
    expect variant.differs_in_size(describe(other).variant())
  }
}

test "an unknown count differs from every count but 0" {
  variant = item_with("<title>Kenya 250g</title><g:multipack>many</g:multipack>").offer.variant
  expect variant.possible_bags.map(bag => "{bag}") == ["? x 250 g"]
  count = each(0..=6)
  expect variant.differs_in_size(describe("{count} x 250g").variant()) == (count != 0)
}

test "an item has a name without a count, whether or not its title has one" {
  title = each("Kenya", "Kenya 250g", "Kenya 6-pack", "Kenya 6-pack 250g")
  expect item_with("<title>{title}</title>").name_without_count == ["kenya"]
}
