// Whole runs that turn on a feed item's price, or on what it's matched with.
import server/scenarios { CommandResult }
import ../main { check }
import ../samples { kenya, meta, offer_at, script }
import ./helpers {
  all_is_well, both_offers, feed_item, feed_of, json_ld_offer, large, nyeri_page, selling, small,
  two_prices, two_sizes_and, with_field,
}

fn on_sale(item: Text, price: Str, period: Str) -> Text {
  with_field(with_field(item, "g:sale_price", "{price} USD"), "g:sale_price_effective_date", period)
}

fn with_two_grinds(properties: [Text]) -> CommandResult {
  html = kenya(["\n<p>250g filter $19\n<p>250g espresso $19</p>", offer_at("18", properties)])
  check(feed_of([feed_item("K1", "Kenya 250g", "18")]), html)
}

test "an item's price is its subscription's, or else that of a sale that's running" with scenarios {
  cost = "<g:period>month</g:period><g:period_length>1</g:period_length>"
    + "<g:amount>16.00 USD</g:amount>"
  xml = feed_of([
    on_sale(feed_item("K250", "Kenya Nyeri 250g", "18.00"), "15.00", "2020-01-01/2020-01-31"),
    on_sale(feed_item("K1", "Kenya Nyeri 1kg", "55.00"), "49.00", "2020-01-01/2999-12-31"),
    with_field(feed_item("S250", "Kenya Nyeri 250g", "0.00"), "g:subscription_cost", cost),
  ])
  html = nyeri_page(
    ["<p>250g $18.00</p>", "<p>1kg $55.00</p>", "<p>250g monthly $16.00</p>"],
    [script(selling(both_offers() + [json_ld_offer("'name': '250g monthly'", "16")]))],
    in_product: false,
  )
  stdout = """
    Disagreements
    -------------
    Kenya Nyeri (1 kg, one-time): price differs, and the feed stands alone
      page     $55.00     site/kenya.html:3:4
      JSON-LD  55.00 USD  site/kenya.html:7:1
      feed     49.00 USD  feed.xml:3:1 (item K1)

    1 page, 3 feed items (3 matched, 0 unmatched), 1 disagreement

    """
  expect check(xml, html) == CommandResult { exit_code: 1, stdout }
}

test "a GTIN matches however it's padded, and another size's code doesn't" with scenarios {
  xml = feed_of([
    with_field(feed_item("K250", "Kenya Nyeri 250g", "18.00"), "g:gtin", "012345678905"),
    feed_item("K500", "Kenya Nyeri 500g", "32.00"),
  ])
  html = nyeri_page(
    [two_prices],
    [
      script(selling([
        json_ld_offer("'gtin13': '0012345678905'", "18"),
        json_ld_offer("{large}, 'sku': 'k500'", "55"),
      ])),
    ],
    in_product: false,
  )
  stdout = """
    Unmatched feed items
    --------------------
    feed.xml:3:1: item K500 "Kenya Nyeri 500g": its code is another size's
      JSON-LD  1 kg, one-time  site/kenya.html:6:1

    Not in every source
    -------------------
    Kenya Nyeri (1 kg, one-time): not found in the feed

    1 page, 2 feed items (1 matched, 1 unmatched), 0 disagreements

    """
  expect check(xml, html) == CommandResult { exit_code: 1, stdout }
}

test "an item that fits several variants is listed with them" with scenarios {
  html = kenya(["\n<p>250g filter $18\n<p>250g espresso $19"])
  outcome = check(feed_of([feed_item("K", "Kenya 250g", "18")]), html)
  stdout = """
    Unmatched feed items
    --------------------
    feed.xml:2:1: item K "Kenya 250g": it could be any of these
      page  250 g, filter, one-time    site/kenya.html:2:4
      page  250 g, espresso, one-time  site/kenya.html:3:4

    Not in every source
    -------------------
    Kenya (250 g, filter, one-time): not found in the microdata or the feed
    Kenya (250 g, espresso, one-time): not found in the microdata or the feed

    1 page, 1 feed item (0 matched, 1 unmatched), 0 disagreements

    """
  expect outcome == CommandResult { exit_code: 1, stdout }
}

test "prices that a matched item can't choose between don't pass in silence" with scenarios {
  outcome = with_two_grinds([meta("sku", "K1")])
  entries = """
    Not compared
    ------------
    site/kenya.html:2:4: item K1 could be this variant or another
    site/kenya.html:3:4: item K1 could be this variant or another
    """
  expect outcome.exit_code == 1 and outcome.stdout.starts_with(entries)
}

test "prices that an item can't choose between aren't listed if they meet the microdata"
    with scenarios {
  stdout = with_two_grinds([meta("sku", "K1"), meta("name", "250g")]).stdout
  expect stdout.count("price differs") == 2 and not stdout.contains("Not compared")
}

test "a pack in the feed is compared with that many bags" with scenarios {
  xml = feed_of([
    with_field(feed_item("K250", "Kenya Nyeri 250g", "18.00"), "g:multipack", "1"),
    with_field(feed_item("K3", "Kenya Nyeri 3-pack", "51.00"), "g:size", "250g"),
    with_field(feed_item("K4", "Kenya Nyeri 4 x 250g", "66.00"), "g:multipack", "4"),
    with_field(feed_item("K6", "Kenya Nyeri 250g", "90.00"), "g:multipack", "6"),
  ])
  html = nyeri_page(
    [
      "<p>250g $18.00</p>",
      "<p>3 x 250g $51.00</p>",
      "<p>4 x 250g $66.00</p>",
      "<p>6 x 250g $96.00</p>",
    ],
    [
      script(selling([
        json_ld_offer(small, "18"),
        json_ld_offer("'name': '3 x 250g'", "51"),
        json_ld_offer("'name': '4 x 250g'", "66"),
        json_ld_offer("'name': '6 x 250g'", "96"),
      ])),
    ],
    in_product: false,
  )
  stdout = """
    Disagreements
    -------------
    Kenya Nyeri (6 x 250 g, one-time): price differs, and the feed stands alone
      page     $96.00     site/kenya.html:5:4
      JSON-LD  96.00 USD  site/kenya.html:10:1
      feed     90.00 USD  feed.xml:5:1 (item K6)

    1 page, 4 feed items (4 matched, 0 unmatched), 1 disagreement

    """
  expect check(xml, html) == CommandResult { exit_code: 1, stdout }
}

test "a pack that the page doesn't sell is unmatched" with scenarios {
  xml = two_sizes_and(with_field(feed_item("K6", "Kenya Nyeri 250g", "96.00"), "g:multipack", "6"))
  stdout = """
    Unmatched feed items
    --------------------
    feed.xml:4:1: item K6 "Kenya Nyeri 250g": nothing in site/kenya.html is 6 x 250 g, one-time

    1 page, 3 feed items (2 matched, 1 unmatched), 0 disagreements

    """
  html = nyeri_page([two_prices], [script(selling(both_offers()))], in_product: false)
  expect check(xml, html) == CommandResult { exit_code: 1, stdout }
}

test "a pack finds its page by name, with or without the count" with scenarios {
  xml = feed_of([with_field(feed_item("K6", "Kenya 6-pack", "96.00"), "g:size", "250g")])
  expect check(xml, "<h1>{each("Kenya", "Kenya 6-pack")}</h1><p>6 x 250g $96</p>").stdout
    .ends_with(all_is_well)
}
