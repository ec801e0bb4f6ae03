// These tests run the real main, and the real Python, on a simulated machine.
import server/scenarios { CommandResult, run_command }
import ./main_tests/helpers {
  all_is_well, both_agree, both_offers, feed_item, feed_of, json_ld_offer, large, microdata_offer,
  neither_in_page, nyeri_page, selling, small, strictly, two_prices, two_sizes, two_sizes_and,
  with_field,
}
import ./samples { kenya, meta, offer_at, script }

pub fn run_on(files: [(Str, Str)], arguments: Str = "feed.xml site") -> CommandResult {
  var outcome = CommandResult {}
  scenarios.run(
    main,
    autostart: false,
    files: files.map(x => (x.0, x.1.bytes)),
    () => outcome = run_command(arguments),
  )
  outcome
}

pub fn check(xml: Str, html: Str, arguments: Str = "feed.xml site") -> CommandResult {
  run_on([("feed.xml", xml), ("site/kenya.html", html), ("site/css/a.css", "")], arguments)
}

fn small_bag() -> Text {
  kenya(["\n<p>250g $18 in stock</p>\n", offer_at("18", [meta("sku", "K1")])])
}

test "a shop that agrees with itself gets just the summary" with scenarios {
  arguments = each("feed.xml site", "feed.xml site/ ./site/kenya.html")
  expect check(feed_of([feed_item("K1", "Kenya 250g", "18")]), small_bag(), arguments)
    == CommandResult { stdout: "1 page, 1 feed item (1 matched, 0 unmatched), 0 disagreements\n" }
}

test "each kind of finding is reported with its locations" with scenarios {
  xml = feed_of([feed_item("K1", "Kenya 250g", "19"), feed_item("K1", "Kenya\u{9b} 1kg", "?")])
  stdout = """
    Disagreements
    -------------
    Kenya (250 g, one-time): price differs, and the feed stands alone
      page       $18.00     site/kenya.html:2:4
      microdata  18.00      site/kenya.html:3:68
      feed       19.00 USD  feed.xml:2:1 (item K1)

    Unmatched feed items
    --------------------
    feed.xml:3:1: item K1 "Kenya\u{fffd} 1kg": its code is another size's
      microdata  250 g, one-time  site/kenya.html:3:68

    Not compared
    ------------
    feed.xml:3:1: price is missing or unreadable

    1 page, 2 feed items (1 matched, 1 unmatched), 1 disagreement

    """
  expect check(xml, small_bag()) == CommandResult { exit_code: 1, stdout }
}

test "a variant that the feed leaves out is listed, but isn't a failure" with scenarios {
  outcome = check(feed_of([feed_item("K2", "Kenya 1kg", "55")]), small_bag() + "<p>1kg $55")
  expect outcome.exit_code == 0
  expect outcome.stdout.contains("\nKenya (250 g, one-time): not found in the feed\n")
}

test "input that can't be read stops the run" with scenarios {
  (xml, arguments, message) = each(
    ("<feed><entry/></feed>", "feed.xml nowhere", "nowhere: no such file or folder"),
    ("<feed><entry/></feed>", "feed.xml site/css", "site/css: there's no HTML file here"),
    ("<feed/>", "feed.xml site", "feed.xml: the feed has no items"),
    ("<rss><channel>\n</channel></rss>", strictly, "feed.xml: the feed has no items"),
    ("<html/>", "feed.xml site", "feed.xml: this isn't an RSS or Atom feed"),
    (
      "<feed>",
      "feed.xml site",
      "feed.xml: the XML can't be read: no element found: line 1, column 6",
    ),
  )
  expect check(xml, small_bag(), arguments)
    == CommandResult { exit_code: 2, stderr: "coffee-check: {message}\n" }
}

test "the price of a pour-over grind is compared" with scenarios {
  xml = feed_of([
    feed_item("K250", "Kenya Nyeri - 250g - Pour Over", "18.00"),
    feed_item("K1", "Kenya Nyeri - 1kg - Pour Over", "55.00"),
  ])
  html = nyeri_page(
    [
      "<p>Free shipping over $40</p>",
      "<ul>",
      "<li>250g pour over $19.00</li>",
      "<li>1kg pour-over: $55.00</li>",
      "</ul>",
    ],
    [microdata_offer("250g / Pour Over", "18.00"), microdata_offer("1kg / Pour Over", "55.00")],
  )
  stdout = """
    Disagreements
    -------------
    Kenya Nyeri (250 g, pour-over, one-time): price differs, and the page stands alone
      page       $19.00     site/kenya.html:5:5
      microdata  18.00 USD  site/kenya.html:8:68
      feed       18.00 USD  feed.xml:2:1 (item K250)

    1 page, 2 feed items (2 matched, 0 unmatched), 1 disagreement

    """
  expect check(xml, html) == CommandResult { exit_code: 1, stdout }
}

test "a table of facts doesn't give the prices a grind" with scenarios {
  xml = feed_of([
    feed_item("K250", "Kenya Nyeri - 250g - Whole Bean", "18.00"),
    feed_item("K1", "Kenya Nyeri - 1kg - Whole Bean", "52.00"),
  ])
  html = nyeri_page(
    [
      "<table>",
      "<tr><th>Origin</th><td>Kenya</td></tr>",
      "<tr><th>Roast</th><td>Medium</td></tr>",
      "</table>",
      "<ul>",
      "<li>250g $18.00</li>",
      "<li>1kg $55.00</li>",
      "</ul>",
    ],
    [microdata_offer("250g", "18.00"), microdata_offer("1kg", "55.00")],
  )
  stdout = """
    Disagreements
    -------------
    Kenya Nyeri (1 kg, whole bean, one-time): price differs, and the feed stands alone
      page       $55.00     site/kenya.html:9:5
      microdata  55.00 USD  site/kenya.html:13:68
      feed       52.00 USD  feed.xml:3:1 (item K1)

    1 page, 2 feed items (2 matched, 0 unmatched), 1 disagreement

    """
  expect check(xml, html) == CommandResult { exit_code: 1, stdout }
}

test "facts before and after a price don't give it a grind" with scenarios {
  xml = feed_of([feed_item("K250", "Kenya Nyeri - 250g - Whole Bean", "18.00")])
  html = nyeri_page(
    [
      "<dl><dt>Recommended brewing</dt><dd>Filter</dd></dl>",
      "<p>250g</p><p>$18.00</p>",
      "<p>Roast level</p><p>Medium</p>",
    ],
    [microdata_offer("250g", "18.00")],
  )
  expect check(xml, html) == CommandResult { stdout: all_is_well }
}

fn expect_only(finding: Str, items: [Text], more_html: Str = "") {
  outcome = check(feed_of(items), small_bag() + more_html)
  expect outcome.exit_code == 1 and outcome.stdout.count(finding) == 1
  sections = ["Disagreements\n", "Unmatched feed items\n", "Not compared\n"]
  expect sections.count(heading => outcome.stdout.contains(heading)) == 1
}

test "any one kind of finding is enough for the exit code 1" with scenarios {
  good = feed_item("K1", "Kenya 250g", "18")
  large_bag = "<p>1kg $55</p>{kenya([offer_at("50", [meta("name", "1kg")])])}"
  each(
    expect_only("price differs, and the feed stands alone", [good.replace("18", "18.01")]),
    expect_only("price differs", [good.replace("USD", "EUR")]),
    expect_only("availability differs", [good.replace("in_stock", "preorder")]),
    expect_only("(1 kg, one-time): price differs", [good], large_bag),
    expect_only("no page has its code, link or name", [good, feed_item("P1", "Peru 250g", "18")]),
    expect_only("nothing in site/kenya.html is 1 kg", [good, feed_item("K2", "Kenya 1kg", "55")]),
    expect_only("price is missing or unreadable", [good.replace("18", "")]),
    expect_only("one line has several prices", [good], "<p>1kg $55 or $50"),
  )
}

test "an item that fits several variants is listed with them" with scenarios {
  html = kenya(["\n<p>250g filter $18\n<p>250g espresso $19"])
  outcome = check(feed_of([feed_item("K", "Kenya 250g", "18")]), html)
  stdout = """
    Unmatched feed items
    --------------------
    feed.xml:2:1: item K "Kenya 250g": it could be any of these
      page  250 g, filter, one-time    site/kenya.html:2:4
      page  250 g, espresso, one-time  site/kenya.html:3:4

    Not in every source
    -------------------
    Kenya (250 g, filter, one-time): not found in the microdata or the feed
    Kenya (250 g, espresso, one-time): not found in the microdata or the feed

    1 page, 1 feed item (0 matched, 1 unmatched), 0 disagreements

    """
  expect outcome == CommandResult { exit_code: 1, stdout }
}

test "a page that can't be decoded stops the run" with scenarios {
  stderr = "coffee-check: site/kenya.html: there's no text encoding named runes\n"
  expect check(feed_of(["<item/>"]), "<meta charset=runes>")
    == CommandResult { exit_code: 2, stderr }
}

fn with_two_grinds(properties: [Text]) -> CommandResult {
  html = kenya(["\n<p>250g filter $19\n<p>250g espresso $19</p>", offer_at("18", properties)])
  check(feed_of([feed_item("K1", "Kenya 250g", "18")]), html)
}

test "prices that a matched item can't choose between don't pass in silence" with scenarios {
  outcome = with_two_grinds([meta("sku", "K1")])
  entries = """
    Not compared
    ------------
    site/kenya.html:2:4: item K1 could be this variant or another
    site/kenya.html:3:4: item K1 could be this variant or another
    """
  expect outcome.exit_code == 1 and outcome.stdout.starts_with(entries)
}

test "prices that an item can't choose between aren't listed if they meet the microdata"
    with scenarios {
  stdout = with_two_grinds([meta("sku", "K1"), meta("name", "250g")]).stdout
  expect stdout.count("price differs") == 2 and not stdout.contains("Not compared")
}

test "--strict fails a feed item that a source lacks, and prints the same report" with scenarios {
  (in_feed, on_page, in_microdata) = (each(false, true), each(false, true), each(false, true))
  xml = if in_feed { two_sizes() } else { feed_of([feed_item("K250", "Kenya Nyeri 250g", "18")]) }
  html = nyeri_page(
    ["<p>250g $18</p>", if on_page { "<p>1kg $55</p>" } else { "" }],
    [microdata_offer("250g", "18"), if in_microdata { microdata_offer("1kg", "55") } else { "" }],
  )
  scenarios.run(
    main,
    autostart: false,
    files: [("feed.xml", xml), ("site/kenya.html", html)],
    () => {
      usual = run_command("feed.xml site")
      expect usual.exit_code == if in_feed and not (on_page or in_microdata) { 1 } else { 0 }
      is_missed = in_feed and not (on_page and in_microdata)
      expect run_command(strictly)
        == CommandResult { ..usual, exit_code: if is_missed { 1 } else { 0 } }
    },
  )
}

test "--strict still fails an item that's in every source and differs" with scenarios {
  expect check(feed_of([feed_item("K1", "Kenya 250g", "19")]), small_bag(), strictly).exit_code == 1
}

test "a price per 1 kg isn't the 1 kg bag's" with scenarios {
  xml = feed_of([
    feed_item("K250", "Kenya Nyeri - 250g", "18.00"),
    feed_item("K500", "Kenya Nyeri - 500g", "32.00"),
    feed_item("K1", "Kenya Nyeri - 1kg", "55.00"),
  ])
  html = nyeri_page(
    [
      "<ul>",
      "<li>250g $18.00<br>$72.00 / 1 kg</li>",
      "<li>500g $32.00 ($64.00 / 1 kg)</li>",
      "<li>$55.00 / 1 kg</li>",
      "<li>250g monthly subscription $16.00</li>",
      "</ul>",
    ],
    [
      microdata_offer("250g", "18.00"),
      microdata_offer("1kg", "55.00"),
      microdata_offer("500g", "32.00"),
    ],
  )
  stdout = """
    Not in every source
    -------------------
    Kenya Nyeri (250 g, subscription every month): not found in the microdata or the feed

    1 page, 3 feed items (3 matched, 0 unmatched), 0 disagreements

    """
  expect check(xml, html, strictly) == CommandResult { stdout }
}

test "1/3 lb isn't compared with 3 lb, nor 250/500g with 500 g" with scenarios {
  xml = feed_of([
    feed_item("K8", "Kenya Nyeri - 8 oz", "13.00"),
    feed_item("K500", "Kenya Nyeri - 500g", "32.00"),
    feed_item("K3", "Kenya Nyeri - 3 lb", "60.00"),
  ])
  html = nyeri_page(
    [
      "<ul>",
      "<li>1/3 lb $9.00</li>",
      "<li>250/500g $18.00</li>",
      "<li>1/2 lb $13.00</li>",
      "<li>3 lb $60.00</li>",
      "</ul>",
    ],
    [
      microdata_offer("8 oz", "13.00"),
      microdata_offer("500g", "32.00"),
      microdata_offer("3 lb", "60.00"),
    ],
  )
  stdout = """
    Not compared
    ------------
    site/kenya.html:4:5: this price has no code, and no one bag size
    site/kenya.html:5:5: this price has no code, and no one bag size

    Not in every source
    -------------------
    Kenya Nyeri (500 g, one-time): not found in the page

    1 page, 3 feed items (3 matched, 0 unmatched), 0 disagreements

    """
  expect check(xml, html) == CommandResult { exit_code: 1, stdout }
}

test "a price whose thousands are set apart is read whole" with scenarios {
  xml = feed_of([
    feed_item("K250", "Kenya Nyeri - 250g", "350.00"),
    feed_item("K1", "Kenya Nyeri - 1kg", "1250.00"),
    feed_item("K2", "Kenya Nyeri - 2kg", "2400.00"),
  ])
  html = nyeri_page(
    [
      "<ul>",
      "<li>250g 350 kr</li>",
      "<li>1kg 1 250 kr</li>",
      "<li>2kg 2&nbsp;400 kr</li>",
      "</ul>",
    ],
    [
      microdata_offer("250g", "350.00"),
      microdata_offer("1kg", "1250.00"),
      microdata_offer("2kg", "2400.00"),
    ],
  )
  stdout = "1 page, 3 feed items (3 matched, 0 unmatched), 0 disagreements\n"
  expect check(xml.replace("USD", "SEK"), html.replace("USD", "SEK"), strictly)
    == CommandResult { stdout }
}

test "a price for wide screens is compared, and one in a closed dialog isn't" with scenarios {
  html = nyeri_page(
    [
      "<ul>",
      "<li class='hidden md:block'>250g $19.00</li>",
      each("<li>1kg $55.00</li>", "<li>1kg $55.00 Grind: None In stock</li>"),
      "</ul>",
      "<dialog><p>1kg $40.00</p></dialog>",
    ],
    [microdata_offer("250g", "18.00"), microdata_offer("1kg", "55.00")],
  )
  stdout = """
    Disagreements
    -------------
    Kenya Nyeri (250 g, one-time): price differs, and the page stands alone
      page       $19.00     site/kenya.html:4:29
      microdata  18.00 USD  site/kenya.html:8:68
      feed       18.00 USD  feed.xml:2:1 (item K250)

    1 page, 2 feed items (2 matched, 0 unmatched), 1 disagreement

    """
  expect check(two_sizes(), html) == CommandResult { exit_code: 1, stdout }
}

test "a pack in the feed is compared with that many bags" with scenarios {
  xml = feed_of([
    with_field(feed_item("K250", "Kenya Nyeri 250g", "18.00"), "g:multipack", "1"),
    with_field(feed_item("K3", "Kenya Nyeri 3-pack", "51.00"), "g:size", "250g"),
    with_field(feed_item("K4", "Kenya Nyeri 4 x 250g", "66.00"), "g:multipack", "4"),
    with_field(feed_item("K6", "Kenya Nyeri 250g", "90.00"), "g:multipack", "6"),
  ])
  html = nyeri_page(
    [
      "<p>250g $18.00</p>",
      "<p>3 x 250g $51.00</p>",
      "<p>4 x 250g $66.00</p>",
      "<p>6 x 250g $96.00</p>",
    ],
    [
      script(selling([
        json_ld_offer(small, "18"),
        json_ld_offer("'name': '3 x 250g'", "51"),
        json_ld_offer("'name': '4 x 250g'", "66"),
        json_ld_offer("'name': '6 x 250g'", "96"),
      ])),
    ],
    in_product: false,
  )
  stdout = """
    Disagreements
    -------------
    Kenya Nyeri (6 x 250 g, one-time): price differs, and the feed stands alone
      page     $96.00     site/kenya.html:5:4
      JSON-LD  96.00 USD  site/kenya.html:10:1
      feed     90.00 USD  feed.xml:5:1 (item K6)

    1 page, 4 feed items (4 matched, 0 unmatched), 1 disagreement

    """
  expect check(xml, html) == CommandResult { exit_code: 1, stdout }
}

test "a pack that the page doesn't sell is unmatched" with scenarios {
  xml = two_sizes_and(with_field(feed_item("K6", "Kenya Nyeri 250g", "96.00"), "g:multipack", "6"))
  stdout = """
    Unmatched feed items
    --------------------
    feed.xml:4:1: item K6 "Kenya Nyeri 250g": nothing in site/kenya.html is 6 x 250 g, one-time

    1 page, 3 feed items (2 matched, 1 unmatched), 0 disagreements

    """
  html = nyeri_page([two_prices], [script(selling(both_offers()))], in_product: false)
  expect check(xml, html) == CommandResult { exit_code: 1, stdout }
}

test "a pack finds its page by name, with or without the count" with scenarios {
  xml = feed_of([with_field(feed_item("K6", "Kenya 6-pack", "96.00"), "g:size", "250g")])
  expect check(xml, "<h1>{each("Kenya", "Kenya 6-pack")}</h1><p>6 x 250g $96</p>").stdout
    .ends_with(all_is_well)
}

test "a folder stands for each .html and .htm file below it, and a feed may be Atom"
    with scenarios {
  entries = [
    ("K250", "Kenya Nyeri 250g", "18.00", "kenya"),
    ("P250", "Hilltop Peru 250g", "16.00", "peru"),
    ("J250", "Java 250g", "17.00", "java"),
  ].map(((id, title, price, slug)) => {
    feed_item(id, title, price)
      .replace("<item>", "<entry><link href='https://shop.example/products/{slug}'/>")
      .replace("</item>", "</entry>")
  })

  xml = "<feed xmlns='http://www.w3.org/2005/Atom' xmlns:g='http://base.google.com/ns/1.0'>\n"
    + "{entries.join("\n")}</feed>"
  html = nyeri_page(
    ["<p>250g $18.00</p>"],
    [script(selling([json_ld_offer(small, "18")]))],
    in_product: false,
  )
  other = html.replace("Kenya Nyeri", "Peru Cajamarca").replace("18", "15")
  stdout = """
    Disagreements
    -------------
    Peru Cajamarca (250 g, one-time): price differs, and the feed stands alone
      page     $15.00     site/americas/peru.htm:2:4
      JSON-LD  15.00 USD  site/americas/peru.htm:4:1
      feed     16.00 USD  feed.xml:3:1 (item P250)

    Unmatched feed items
    --------------------
    feed.xml:4:1: item J250 "Java 250g": no page has its code, link or name

    2 pages, 3 feed items (2 matched, 1 unmatched), 1 disagreement

    """
  outcome = run_on([
    ("feed.xml", xml),
    ("site/kenya.html", html),
    ("site/americas/peru.htm", other),
    ("site/notes.txt", "<h1>Java</h1><p>250g $17.00</p>"),
  ])
  expect outcome == CommandResult { exit_code: 1, stdout }
}

fn on_sale(item: Text, price: Str, period: Str) -> Text {
  with_field(with_field(item, "g:sale_price", "{price} USD"), "g:sale_price_effective_date", period)
}

test "an item's price is its subscription's, or else that of a sale that's running" with scenarios {
  cost = "<g:period>month</g:period><g:period_length>1</g:period_length>"
    + "<g:amount>16.00 USD</g:amount>"
  xml = feed_of([
    on_sale(feed_item("K250", "Kenya Nyeri 250g", "18.00"), "15.00", "2020-01-01/2020-01-31"),
    on_sale(feed_item("K1", "Kenya Nyeri 1kg", "55.00"), "49.00", "2020-01-01/2999-12-31"),
    with_field(feed_item("S250", "Kenya Nyeri 250g", "0.00"), "g:subscription_cost", cost),
  ])
  html = nyeri_page(
    ["<p>250g $18.00</p>", "<p>1kg $55.00</p>", "<p>250g monthly $16.00</p>"],
    [script(selling(both_offers() + [json_ld_offer("'name': '250g monthly'", "16")]))],
    in_product: false,
  )
  stdout = """
    Disagreements
    -------------
    Kenya Nyeri (1 kg, one-time): price differs, and the feed stands alone
      page     $55.00     site/kenya.html:3:4
      JSON-LD  55.00 USD  site/kenya.html:7:1
      feed     49.00 USD  feed.xml:3:1 (item K1)

    1 page, 3 feed items (3 matched, 0 unmatched), 1 disagreement

    """
  expect check(xml, html) == CommandResult { exit_code: 1, stdout }
}

test "a GTIN matches however it's padded, and another size's code doesn't" with scenarios {
  xml = feed_of([
    with_field(feed_item("K250", "Kenya Nyeri 250g", "18.00"), "g:gtin", "012345678905"),
    feed_item("K500", "Kenya Nyeri 500g", "32.00"),
  ])
  html = nyeri_page(
    [two_prices],
    [
      script(selling([
        json_ld_offer("'gtin13': '0012345678905'", "18"),
        json_ld_offer("{large}, 'sku': 'k500'", "55"),
      ])),
    ],
    in_product: false,
  )
  stdout = """
    Unmatched feed items
    --------------------
    feed.xml:3:1: item K500 "Kenya Nyeri 500g": its code is another size's
      JSON-LD  1 kg, one-time  site/kenya.html:6:1

    Not in every source
    -------------------
    Kenya Nyeri (1 kg, one-time): not found in the feed

    1 page, 2 feed items (1 matched, 1 unmatched), 0 disagreements

    """
  expect check(xml, html) == CommandResult { exit_code: 1, stdout }
}

test "unreadable fields are listed before a page that has no visible price" with scenarios {
  xml = feed_of([
    feed_item("K250", "Kenya Nyeri 250g", "call us"),
    feed_item("K1", "Kenya Nyeri 1kg", "55.00", "plenty"),
  ])
  stdout = """
    Not compared
    ------------
    feed.xml:2:1: price is missing or unreadable
    feed.xml:3:1: availability is missing or unreadable
    site/kenya.html:1:1: no visible price was found

    {neither_in_page}
    {both_agree}
    """
  html =
    nyeri_page(["<p>Juicy and bright.</p>"], [script(selling(both_offers()))], in_product: false)
  expect check(xml, html) == CommandResult { exit_code: 1, stdout }
}
