// Whole runs on pages that show a price range.
import server/scenarios { CommandResult }
import ../main { check, run_on }
import ../samples { script }
import ./helpers {
  both_agree, both_offers, feed_item, feed_of, json_ld_offer, large, neither_in_page, nyeri_page,
  selling, small, strictly, two_sizes, with_field,
}

const size_menu = "<select><option value=''>Choose an option</option><option>250g</option><option>1kg</option></select>"

test "a range that's right passes, but doesn't find an item in the page" with scenarios {
  range = "<p class=price><span><bdi><span>$</span>18.00</bdi></span> &ndash; "
    + "<span><bdi><span>$</span>55.00</bdi></span></p>"
  html = nyeri_page([range, size_menu], [script(selling(both_offers()))])
  (arguments, exit_code) = each(("feed.xml site", 0), (strictly, 1))
  expect check(two_sizes(), html, arguments)
    == CommandResult { exit_code, stdout: "{neither_in_page}\n{both_agree}" }
}

test "a stale range is a disagreement" with scenarios {
  stdout = """
    Disagreements
    -------------
    Kenya Nyeri (price range): the high end differs from the feed
      page  $50.00     site/kenya.html:3:4
      feed  55.00 USD  feed.xml:3:1 (item K1)

    {neither_in_page}
    1 page, 2 feed items (2 matched, 0 unmatched), 1 disagreement

    """
  html = nyeri_page(["<p>$18.00 &ndash; $50.00</p>", size_menu], [script(selling(both_offers()))])
  expect check(two_sizes(), html) == CommandResult { exit_code: 1, stdout }
}

test "a range's ends follow the other disagreements, and take today's prices" with scenarios {
  xml = feed_of([
    feed_item("K1", "Kenya Nyeri - 1kg", "55.00", "out_of_stock"),
    with_field(
      feed_item("KW", "Kenya Nyeri - 250g - Whole Bean", "18.00"),
      "g:sale_price",
      "16.00 USD",
    ),
    feed_item("KE", "Kenya Nyeri - 250g - Espresso", "16.00"),
  ])
  offers = [json_ld_offer(small, "16"), json_ld_offer(large, "55", "OutOfStock")]
  html = nyeri_page(
    ["<p>$18.00-$50.00</p>", "<ul><li>250g $16.00</li>", "<li>1kg $56.00</li></ul>"],
    [script(selling(offers))],
  )
  stdout = """
    Disagreements
    -------------
    Kenya Nyeri (1 kg, one-time): price differs, and the page stands alone
      page     $56.00     site/kenya.html:5:5
      JSON-LD  55.00 USD  site/kenya.html:8:1
      feed     55.00 USD  feed.xml:2:1 (item K1)
    Kenya Nyeri (price range): the low end differs from the feed
      page  $18.00     site/kenya.html:3:4
      feed  16.00 USD  feed.xml:3:1 (item KW)
    Kenya Nyeri (price range): the high end differs from the feed
      page  $50.00     site/kenya.html:3:4
      feed  55.00 USD  feed.xml:2:1 (item K1)

    1 page, 3 feed items (3 matched, 0 unmatched), 3 disagreements

    """
  expect check(xml, html) == CommandResult { exit_code: 1, stdout }
}

test "a range matches no item, and is listed if its page has none" with scenarios {
  stdout = """
    Unmatched feed items
    --------------------
    feed.xml:2:1: item K250 "Kenya Nyeri - 250g": nothing in site/kenya.html is 250 g, one-time
    feed.xml:3:1: item K1 "Kenya Nyeri - 1kg": nothing in site/kenya.html is 1 kg, one-time

    Not compared
    ------------
    site/kenya.html:3:4: this price range can't be compared with the feed

    1 page, 2 feed items (0 matched, 2 unmatched), 0 disagreements

    """
  expect check(two_sizes(), nyeri_page(["<p>$18.00 - $55.00</p>", size_menu], []))
    == CommandResult { exit_code: 1, stdout }
}

test "a range leaves out unmatched items, and other pages'" with scenarios {
  xml = feed_of([
    feed_item("K250", "Kenya Nyeri - 250g", "18.00"),
    feed_item("K1", "Kenya Nyeri - 1kg", "55.00"),
    feed_item("K3", "Kenya Nyeri - 3kg", "150.00"),
    feed_item("P250", "Peru Cajamarca - 250g", "15.00"),
    feed_item("P1", "Peru Cajamarca - 1kg", "40.00"),
  ]).replace("USD", "EUR")
  html = nyeri_page(
    ["<p>18,00 € – 55,00 €</p>", "<ul><li>250g 18,00 €<li>1kg 55,00 €</ul>"],
    [script(selling(both_offers()))],
  ).replace("USD", "EUR")
  other = html.replace("Kenya Nyeri", "Peru Cajamarca").replace("18", "15").replace("55", "40")
  stdout = """
    Unmatched feed items
    --------------------
    feed.xml:4:1: item K3 "Kenya Nyeri - 3kg": nothing in site/kenya.html is 3 kg, one-time

    2 pages, 5 feed items (4 matched, 1 unmatched), 0 disagreements

    """
  expect run_on([("feed.xml", xml), ("site/kenya.html", html), ("site/peru.html", other)])
    == CommandResult { exit_code: 1, stdout }
}

test "two prices with the higher first are no range" with scenarios {
  stdout = """
    Not compared
    ------------
    site/kenya.html:3:4: one line has several prices, and it's unclear which is which

    {neither_in_page}
    {both_agree}
    """
  html = nyeri_page(["<p>$55.00 - $18.00</p>", size_menu], [script(selling(both_offers()))])
  expect check(two_sizes(), html) == CommandResult { exit_code: 1, stdout }
}
