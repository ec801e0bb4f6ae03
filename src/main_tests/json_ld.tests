// Whole runs on pages that have JSON-LD.
import server/scenarios { CommandResult }
import ../main { check }
import ../samples { object, product, script }
import ./helpers {
  all_is_well, both_agree, feed_item, feed_of, json_ld_offer, large, microdata_offer, nyeri_page,
  one_size, selling, small, strictly, two_prices, two_sizes, with_field,
}

test "JSON-LD stands alone on a page that has no microdata" with scenarios {
  offers = [json_ld_offer("'sku': 'K250'", "17"), json_ld_offer("'sku': 'K1'", "55.0")]
  html = "<head>{script(selling(offers))}</head>\n<h1>Kenya Nyeri</h1>\n{two_prices}"
  stdout = """
    Disagreements
    -------------
    Kenya Nyeri (250 g, one-time): price differs, and the JSON-LD stands alone
      page     $18.00     site/kenya.html:5:9
      JSON-LD  17.00 USD  site/kenya.html:2:1
      feed     18.00 USD  feed.xml:2:1 (item K250)

    1 page, 2 feed items (2 matched, 0 unmatched), 1 disagreement

    """
  expect check(two_sizes(), html) == CommandResult { exit_code: 1, stdout }
}

test "with two sources against two, none stands alone" with scenarios {
  offers = [json_ld_offer(small, "'18.00'", "OutOfStock"), json_ld_offer(large, "'50.00'")]
  html = nyeri_page(
    [two_prices],
    [microdata_offer("250g", "18.00"), microdata_offer("1kg", "55.00"), script(selling(offers))],
  )
  stdout = """
    Disagreements
    -------------
    Kenya Nyeri (250 g, one-time): availability differs, and the JSON-LD stands alone
      page       not stated    site/kenya.html:3:9
      microdata  in stock      site/kenya.html:5:68
      JSON-LD    out of stock  site/kenya.html:10:1
      feed       in stock      feed.xml:2:1 (item K250)
    Kenya Nyeri (1 kg, one-time): price differs, and no source stands alone
      page       $55.00     site/kenya.html:4:5
      microdata  55.00 USD  site/kenya.html:7:68
      JSON-LD    50.00 USD  site/kenya.html:11:1
      feed       50.00 USD  feed.xml:3:1 (item K1)

    1 page, 2 feed items (2 matched, 0 unmatched), 2 disagreements

    """
  expect check(two_sizes().replace("55.00", "50.00"), html)
    == CommandResult { exit_code: 1, stdout }
}

test "a variant that's in two scripts is compared in both" with scenarios {
  html = nyeri_page(
    ["<p>250g $18.00</p>"],
    [
      script(selling([json_ld_offer(small, "18"), json_ld_offer(large, "55")])),
      script(selling([json_ld_offer("'name': ''", "17")], "Kenya Nyeri 250g")),
    ],
  )
  stdout = """
    Disagreements
    -------------
    Kenya Nyeri (250 g, one-time): price differs, and the JSON-LD stands alone
      page     $18.00     site/kenya.html:3:4
      JSON-LD  18.00 USD  site/kenya.html:5:1
      JSON-LD  17.00 USD  site/kenya.html:8:1
      feed     18.00 USD  feed.xml:2:1 (item K250)

    Not in every source
    -------------------
    Kenya Nyeri (1 kg, one-time): not found in the page

    1 page, 2 feed items (2 matched, 0 unmatched), 1 disagreement

    """
  expect check(two_sizes(), html) == CommandResult { exit_code: 1, stdout }
}

test "an offer that has only a url is matched by the feed's link" with scenarios {
  link = "https://shop.example/products/kenya"
  xml = feed_of([
    with_field(
      feed_item("a", "Kenya Nyeri - 250g", "18.00"),
      "link",
      "{link}?utm_source=feed&amp;variant=41",
    ),
    with_field(feed_item("b", "Kenya Nyeri - 1kg", "55.00"), "link", "{link}?variant=42"),
  ])
  offers = [
    json_ld_offer(`'url': '\/products\/kenya?variant=42'`, "'55.00'"),
    json_ld_offer(`'url': 'https:\/\/shop.example\/products\/kenya?variant=41'`, "'18.00'"),
  ]
  url = `'url': 'https:\/\/shop.example\/products\/kenya'`
  html =
    nyeri_page([two_prices], [script(selling(offers, "Kenya Nyeri | Hilltop Roasters", [url]))])
  expect check(xml, html, strictly) == CommandResult { stdout: both_agree }
}

test "a subscription in another script is compared where the feed is silent" with scenarios {
  group = `{'@graph': [{'@type': 'WebPage', 'mainEntity': {'@id': '#group'}}, `
    + `{'@type': ['ProductGroup'], '@id': '#group', 'name': 'Kenya Nyeri', `
    + `'hasVariant': [{'@id': '#small'}]}]}`
  monthly = "'priceSpecification':\n " + `{'price': '15.00', 'billingDuration': 'P1M'}`
  variant = object("https://schema.org/Product", [
    `'@id': '#small', 'isVariantOf': {'@id': '#group'}, 'size': '250 g'`,
    "'offers': {json_ld_offer(monthly, "'18.00'")}",
  ])
  html = nyeri_page(
    ["<ul><li>250g one-time purchase $18.00", "<li>250g subscription, every month $16.00</ul>"],
    [script(group), script(variant)],
  )
  stdout = """
    Disagreements
    -------------
    Kenya Nyeri (250 g, subscription every month): price differs, and no source stands alone
      page     $16.00     site/kenya.html:4:5
      JSON-LD  15.00 USD  site/kenya.html:8:2

    Not in every source
    -------------------
    Kenya Nyeri (250 g, subscription every month): not found in the feed

    1 page, 1 feed item (1 matched, 0 unmatched), 1 disagreement

    """
  expect check(one_size(), html) == CommandResult { exit_code: 1, stdout }
}

test "an unexplained lower price in JSON-LD may be the subscription's" with scenarios {
  html = nyeri_page(
    ["<p>250g $18.00</p>", "<p>250g subscription $16.00</p>"],
    [script(selling([json_ld_offer(small, "18"), json_ld_offer(small, "16")]))],
    in_product: false,
  )
  stdout = """
    Not compared
    ------------
    site/kenya.html:6:1: this price may or may not be for a subscription

    Not in every source
    -------------------
    Kenya Nyeri (250 g, subscription): not found in the JSON-LD or the feed

    {all_is_well}
    """
  expect check(one_size(), html) == CommandResult { exit_code: 1, stdout }
}

test "JSON-LD that's broken or in doubt is listed, and the rest is checked" with scenarios {
  html = nyeri_page(
    [two_prices.replace("18", "19")],
    [
      script(product("Kenya 'AA' Nyeri")),
      script(selling([json_ld_offer(small, "17")], "Coffee of the Season")),
    ],
  )
  stdout = """
    Disagreements
    -------------
    Kenya Nyeri (250 g, one-time): price differs, and no source stands alone
      page  $19.00     site/kenya.html:3:9
      feed  18.00 USD  feed.xml:2:1 (item K250)

    Not compared
    ------------
    site/kenya.html:5:1: this JSON-LD can't be read
    site/kenya.html:6:34: this JSON-LD may or may not be for the page's coffee

    Not in every source
    -------------------
    Kenya Nyeri (250 g, one-time): not found in the microdata
    Kenya Nyeri (1 kg, one-time): not found in the microdata

    1 page, 2 feed items (2 matched, 0 unmatched), 1 disagreement

    """
  expect check(two_sizes(), html) == CommandResult { exit_code: 1, stdout }
}

test "a shop with just JSON-LD passes --strict, whatever else its pages sell" with scenarios {
  (cheap_small, cheap_large) = (json_ld_offer(small, "14"), json_ld_offer(large, "40"))
  related = "'isRelatedTo': {selling([cheap_small])}"
  entry = object("ListItem", ["'item': {selling([cheap_large], "Brazil Cerrado")}"])
  products = [
    selling([json_ld_offer(small, "18"), json_ld_offer(large, "55")], more: [related]),
    selling([cheap_small], "Peru Cajamarca"),
    object("ItemList", ["'itemListElement': [{entry}]"]),
  ]
  panel = "<aside class=related-products>{script(selling([cheap_large]))}</aside>"
  html = nyeri_page([two_prices], [script("[{products.join(", ")}]"), panel])
  expect check(two_sizes(), html, strictly) == CommandResult { stdout: both_agree }
}

test "--strict fails a feed item that a page's JSON-LD lacks" with scenarios {
  offers = [json_ld_offer(small, "18"), json_ld_offer("'name': '500g'", "32")]
  html = nyeri_page(
    [two_prices],
    [microdata_offer("250g", "18.00"), microdata_offer("1kg", "55.00"), script(selling(offers))],
  )
  stdout = """
    Not in every source
    -------------------
    Kenya Nyeri (1 kg, one-time): not found in the JSON-LD
    Kenya Nyeri (500 g, one-time): not found in the page, the microdata or the feed

    {both_agree}
    """
  (arguments, exit_code) = each(("feed.xml site", 0), (strictly, 1))
  expect check(two_sizes(), html, arguments) == CommandResult { exit_code, stdout }
}
