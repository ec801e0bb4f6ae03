// These tests run the real main, and the real Python, on a simulated machine. Those of each
// subject, such as stock or ranges, are in main_tests/.
import server/scenarios { CommandResult, run_command }
import ./main_tests/helpers {
  all_is_well, both_agree, both_offers, feed_item, feed_of, json_ld_offer, microdata_offer,
  neither_in_page, nyeri_page, selling, small, strictly, two_sizes,
}
import ./samples { kenya, meta, offer_at, script }

pub fn run_on(files: [(Str, Str)], arguments: Str = "feed.xml site") -> CommandResult {
  var outcome = CommandResult {}
  scenarios.run(
    main,
    autostart: false,
    files: files.map(((name, text)) => (name, text.bytes)),
    () => outcome = run_command(arguments),
  )
  outcome
}

pub fn check(xml: Str, html: Str, arguments: Str = "feed.xml site") -> CommandResult {
  run_on([("feed.xml", xml), ("site/kenya.html", html), ("site/css/a.css", "")], arguments)
}

fn small_bag() -> Text {
  kenya(["\n<p>250g $18 in stock</p>\n", offer_at("18", [meta("sku", "K1")])])
}

fn expect_only(finding: Str, items: [Text], more_html: Str = "") {
  outcome = check(feed_of(items), small_bag() + more_html)
  expect outcome.exit_code == 1 and outcome.stdout.count(finding) == 1
  sections = ["Disagreements\n", "Unmatched feed items\n", "Not compared\n"]
  expect sections.count(heading => outcome.stdout.contains(heading)) == 1
}

test "a shop that agrees with itself gets just the summary" with scenarios {
  arguments = each("feed.xml site", "feed.xml site/ ./site/kenya.html")
  expect check(feed_of([feed_item("K1", "Kenya 250g", "18")]), small_bag(), arguments)
    == CommandResult { stdout: all_is_well }
}

test "each kind of finding is reported with its locations" with scenarios {
  xml = feed_of([feed_item("K1", "Kenya 250g", "19"), feed_item("K1", "Kenya\u{9b} 1kg", "?")])
  stdout = """
    Disagreements
    -------------
    Kenya (250 g, one-time): price differs, and the feed stands alone
      page       $18.00     site/kenya.html:2:4
      microdata  18.00      site/kenya.html:3:68
      feed       19.00 USD  feed.xml:2:1 (item K1)

    Unmatched feed items
    --------------------
    feed.xml:3:1: item K1 "Kenya\u{fffd} 1kg": its code is another size's
      microdata  250 g, one-time  site/kenya.html:3:68

    Not compared
    ------------
    feed.xml:3:1: price is missing or unreadable

    1 page, 2 feed items (1 matched, 1 unmatched), 1 disagreement

    """
  expect check(xml, small_bag()) == CommandResult { exit_code: 1, stdout }
}

test "any one kind of finding is enough for the exit code 1" with scenarios {
  good = feed_item("K1", "Kenya 250g", "18")
  large_bag = "<p>1kg $55</p>{kenya([offer_at("50", [meta("name", "1kg")])])}"
  each(
    expect_only("price differs, and the feed stands alone", [good.replace("18", "18.01")]),
    expect_only("price differs", [good.replace("USD", "EUR")]),
    expect_only("availability differs", [good.replace("in_stock", "preorder")]),
    expect_only("(1 kg, one-time): price differs", [good], large_bag),
    expect_only("no page has its code, link or name", [good, feed_item("P1", "Peru 250g", "18")]),
    expect_only("nothing in site/kenya.html is 1 kg", [good, feed_item("K2", "Kenya 1kg", "55")]),
    expect_only("price is missing or unreadable", [good.replace("18", "")]),
    expect_only("one line has several prices", [good], "<p>1kg $55 or $50"),
  )
}

test "a variant that the feed leaves out is listed, but isn't a failure" with scenarios {
  outcome = check(feed_of([feed_item("K2", "Kenya 1kg", "55")]), small_bag() + "<p>1kg $55")
  expect outcome.exit_code == 0
  expect outcome.stdout.contains("\nKenya (250 g, one-time): not found in the feed\n")
}

test "unreadable fields are listed before a page that has no visible price" with scenarios {
  xml = feed_of([
    feed_item("K250", "Kenya Nyeri 250g", "call us"),
    feed_item("K1", "Kenya Nyeri 1kg", "55.00", "plenty"),
  ])
  stdout = """
    Not compared
    ------------
    feed.xml:2:1: price is missing or unreadable
    feed.xml:3:1: availability is missing or unreadable
    site/kenya.html:1:1: no visible price was found

    {neither_in_page}
    {both_agree}
    """
  html =
    nyeri_page(["<p>Juicy and bright.</p>"], [script(selling(both_offers()))], in_product: false)
  expect check(xml, html) == CommandResult { exit_code: 1, stdout }
}

test "--strict fails a feed item that a source lacks, and prints the same report" with scenarios {
  (in_feed, on_page, in_microdata) = (each(false, true), each(false, true), each(false, true))
  xml = if in_feed { two_sizes() } else { feed_of([feed_item("K250", "Kenya Nyeri 250g", "18")]) }
  html = nyeri_page(
    ["<p>250g $18</p>", if on_page { "<p>1kg $55</p>" } else { "" }],
    [microdata_offer("250g", "18"), if in_microdata { microdata_offer("1kg", "55") } else { "" }],
  )
  scenarios.run(
    main,
    autostart: false,
    files: [("feed.xml", xml), ("site/kenya.html", html)],
    () => {
      usual = run_command("feed.xml site")
      expect usual.exit_code == if in_feed and not (on_page or in_microdata) { 1 } else { 0 }
      is_missed = in_feed and not (on_page and in_microdata)
      expect run_command(strictly)
        == CommandResult { ..usual, exit_code: if is_missed { 1 } else { 0 } }
    },
  )
}

test "--strict still fails an item that's in every source and differs" with scenarios {
  expect check(feed_of([feed_item("K1", "Kenya 250g", "19")]), small_bag(), strictly).exit_code == 1
}

test "a folder stands for each .html and .htm file below it, and a feed may be Atom"
    with scenarios {
  entries = [
    ("K250", "Kenya Nyeri 250g", "18.00", "kenya"),
    ("P250", "Hilltop Peru 250g", "16.00", "peru"),
    ("J250", "Java 250g", "17.00", "java"),
  ].map(((id, title, price, slug)) => {
    feed_item(id, title, price)
      .replace("<item>", "<entry><link href='https://shop.example/products/{slug}'/>")
      .replace("</item>", "</entry>")
  })

  xml = "<feed xmlns='http://www.w3.org/2005/Atom' xmlns:g='http://base.google.com/ns/1.0'>\n"
    + "{entries.join("\n")}</feed>"
  html = nyeri_page(
    ["<p>250g $18.00</p>"],
    [script(selling([json_ld_offer(small, "18")]))],
    in_product: false,
  )
  other = html.replace("Kenya Nyeri", "Peru Cajamarca").replace("18", "15")
  stdout = """
    Disagreements
    -------------
    Peru Cajamarca (250 g, one-time): price differs, and the feed stands alone
      page     $15.00     site/americas/peru.htm:2:4
      JSON-LD  15.00 USD  site/americas/peru.htm:4:1
      feed     16.00 USD  feed.xml:3:1 (item P250)

    Unmatched feed items
    --------------------
    feed.xml:4:1: item J250 "Java 250g": no page has its code, link or name

    2 pages, 3 feed items (2 matched, 1 unmatched), 1 disagreement

    """
  outcome = run_on([
    ("feed.xml", xml),
    ("site/kenya.html", html),
    ("site/americas/peru.htm", other),
    ("site/notes.txt", "<h1>Java</h1><p>250g $17.00</p>"),
  ])
  expect outcome == CommandResult { exit_code: 1, stdout }
}

test "input that can't be read stops the run" with scenarios {
  (xml, arguments, message) = each(
    ("<feed><entry/></feed>", "feed.xml nowhere", "nowhere: no such file or folder"),
    ("<feed><entry/></feed>", "feed.xml site/css", "site/css: there's no HTML file here"),
    ("<feed/>", "feed.xml site", "feed.xml: the feed has no items"),
    ("<rss><channel>\n</channel></rss>", strictly, "feed.xml: the feed has no items"),
    ("<html/>", "feed.xml site", "feed.xml: this isn't an RSS or Atom feed"),
    (
      "<feed>",
      "feed.xml site",
      "feed.xml: the XML can't be read: no element found: line 1, column 6",
    ),
  )
  expect check(xml, small_bag(), arguments)
    == CommandResult { exit_code: 2, stderr: "coffee-check: {message}\n" }
}

test "a page that can't be decoded stops the run" with scenarios {
  stderr = "coffee-check: site/kenya.html: there's no text encoding named runes\n"
  expect check(feed_of(["<item/>"]), "<meta charset=runes>")
    == CommandResult { exit_code: 2, stderr }
}
