// Whole runs on pages that say "or subscribe" after a price.
import server/scenarios { CommandResult }
import ../main { check }
import ../samples { script }
import ./helpers {
  both_agree, both_offers, feed_item, json_ld_offer, nyeri_page, selling, strictly, two_sizes,
  two_sizes_and,
}

fn with_monthly() -> Text {
  two_sizes_and(feed_item("S250", "Kenya Nyeri 250g monthly", "16.20"))
}

test "a price before 'or subscribe' is compared with the one-time price" with scenarios {
  html = nyeri_page(
    [
      "<p>250g $18.00 — or subscribe and save 10%</p>",
      "<p>1kg $50.00 — or subscribe and save 10%</p>",
    ],
    [script(selling(both_offers()))],
    in_product: false,
  )
  stdout = """
    Disagreements
    -------------
    Kenya Nyeri (1 kg, one-time): price differs, and the page stands alone
      page     $50.00     site/kenya.html:3:4
      JSON-LD  55.00 USD  site/kenya.html:6:1
      feed     55.00 USD  feed.xml:3:1 (item K1)

    Unmatched feed items
    --------------------
    feed.xml:4:1: item S250 "Kenya Nyeri 250g monthly": nothing in site/kenya.html is 250 g, subscription every month

    1 page, 3 feed items (2 matched, 1 unmatched), 1 disagreement

    """
  expect check(with_monthly(), html) == CommandResult { exit_code: 1, stdout }
}

test "a right range before 'or subscribe' passes" with scenarios {
  html = nyeri_page(
    [
      "<p>$18.00 – $55.00 — or subscribe and save 10%</p>",
      "<ul><li>250g $18.00</li><li>1kg $55.00</li><li>250g $16.20 weekly or monthly</li></ul>",
    ],
    [script(selling(both_offers() + [json_ld_offer("'name': '250g subscription'", "16.20")]))],
    in_product: false,
  )
  stdout = "1 page, 3 feed items (3 matched, 0 unmatched), 0 disagreements\n"
  expect check(with_monthly(), html, strictly) == CommandResult { stdout }
}

test "a line with a second price after 'or subscribe' is listed" with scenarios {
  html = nyeri_page(
    ["<p>250g: buy now $18.00, or subscribe for $16.20</p>", "<p>1kg $55.00</p>"],
    [script(selling(both_offers()))],
    in_product: false,
  )
  stdout = """
    Not compared
    ------------
    site/kenya.html:2:4: one line has several prices, and it's unclear which is which

    Not in every source
    -------------------
    Kenya Nyeri (250 g, one-time): not found in the page

    {both_agree}
    """
  expect check(two_sizes(), html) == CommandResult { exit_code: 1, stdout }
}

test "'or subscribe (sold out)' is listed, and another coffee's 'Sold out' isn't" with scenarios {
  html = nyeri_page(
    [
      "<p>1kg $55.00 or subscribe (sold out)</p>",
      "<p>250g $18.00</p>",
      "<div><a href=/products/peru>Peru</a><p><del>$45.00</del> Sold out</p></div>",
    ],
    [script(selling(both_offers()))],
    in_product: false,
  )
  stdout = """
    Not compared
    ------------
    site/kenya.html:2:4: the wording about stock contradicts itself

    {both_agree}
    """
  expect check(two_sizes(), html) == CommandResult { exit_code: 1, stdout }
}
