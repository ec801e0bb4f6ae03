// Whole runs that turn on a visible price's amount, size or grind.
import server/scenarios { CommandResult }
import ../main { check }
import ./helpers {
  all_is_well, feed_item, feed_of, microdata_offer, nyeri_page, strictly, two_sizes,
}

test "the price of a pour-over grind is compared" with scenarios {
  xml = feed_of([
    feed_item("K250", "Kenya Nyeri - 250g - Pour Over", "18.00"),
    feed_item("K1", "Kenya Nyeri - 1kg - Pour Over", "55.00"),
  ])
  html = nyeri_page(
    [
      "<p>Free shipping over $40</p>",
      "<ul>",
      "<li>250g pour over $19.00</li>",
      "<li>1kg pour-over: $55.00</li>",
      "</ul>",
    ],
    [microdata_offer("250g / Pour Over", "18.00"), microdata_offer("1kg / Pour Over", "55.00")],
  )
  stdout = """
    Disagreements
    -------------
    Kenya Nyeri (250 g, pour-over, one-time): price differs, and the page stands alone
      page       $19.00     site/kenya.html:5:5
      microdata  18.00 USD  site/kenya.html:8:68
      feed       18.00 USD  feed.xml:2:1 (item K250)

    1 page, 2 feed items (2 matched, 0 unmatched), 1 disagreement

    """
  expect check(xml, html) == CommandResult { exit_code: 1, stdout }
}

test "a table of facts doesn't give the prices a grind" with scenarios {
  xml = feed_of([
    feed_item("K250", "Kenya Nyeri - 250g - Whole Bean", "18.00"),
    feed_item("K1", "Kenya Nyeri - 1kg - Whole Bean", "52.00"),
  ])
  html = nyeri_page(
    [
      "<table>",
      "<tr><th>Origin</th><td>Kenya</td></tr>",
      "<tr><th>Roast</th><td>Medium</td></tr>",
      "</table>",
      "<ul>",
      "<li>250g $18.00</li>",
      "<li>1kg $55.00</li>",
      "</ul>",
    ],
    [microdata_offer("250g", "18.00"), microdata_offer("1kg", "55.00")],
  )
  stdout = """
    Disagreements
    -------------
    Kenya Nyeri (1 kg, whole bean, one-time): price differs, and the feed stands alone
      page       $55.00     site/kenya.html:9:5
      microdata  55.00 USD  site/kenya.html:13:68
      feed       52.00 USD  feed.xml:3:1 (item K1)

    1 page, 2 feed items (2 matched, 0 unmatched), 1 disagreement

    """
  expect check(xml, html) == CommandResult { exit_code: 1, stdout }
}

test "facts before and after a price don't give it a grind" with scenarios {
  xml = feed_of([feed_item("K250", "Kenya Nyeri - 250g - Whole Bean", "18.00")])
  html = nyeri_page(
    [
      "<dl><dt>Recommended brewing</dt><dd>Filter</dd></dl>",
      "<p>250g</p><p>$18.00</p>",
      "<p>Roast level</p><p>Medium</p>",
    ],
    [microdata_offer("250g", "18.00")],
  )
  expect check(xml, html) == CommandResult { stdout: all_is_well }
}

test "a price per 1 kg isn't the 1 kg bag's" with scenarios {
  xml = feed_of([
    feed_item("K250", "Kenya Nyeri - 250g", "18.00"),
    feed_item("K500", "Kenya Nyeri - 500g", "32.00"),
    feed_item("K1", "Kenya Nyeri - 1kg", "55.00"),
  ])
  html = nyeri_page(
    [
      "<ul>",
      "<li>250g $18.00<br>$72.00 / 1 kg</li>",
      "<li>500g $32.00 ($64.00 / 1 kg)</li>",
      "<li>$55.00 / 1 kg</li>",
      "<li>250g monthly subscription $16.00</li>",
      "</ul>",
    ],
    [
      microdata_offer("250g", "18.00"),
      microdata_offer("1kg", "55.00"),
      microdata_offer("500g", "32.00"),
    ],
  )
  stdout = """
    Not in every source
    -------------------
    Kenya Nyeri (250 g, subscription every month): not found in the microdata or the feed

    1 page, 3 feed items (3 matched, 0 unmatched), 0 disagreements

    """
  expect check(xml, html, strictly) == CommandResult { stdout }
}

test "1/3 lb isn't compared with 3 lb, nor 250/500g with 500 g" with scenarios {
  xml = feed_of([
    feed_item("K8", "Kenya Nyeri - 8 oz", "13.00"),
    feed_item("K500", "Kenya Nyeri - 500g", "32.00"),
    feed_item("K3", "Kenya Nyeri - 3 lb", "60.00"),
  ])
  html = nyeri_page(
    [
      "<ul>",
      "<li>1/3 lb $9.00</li>",
      "<li>250/500g $18.00</li>",
      "<li>1/2 lb $13.00</li>",
      "<li>3 lb $60.00</li>",
      "</ul>",
    ],
    [
      microdata_offer("8 oz", "13.00"),
      microdata_offer("500g", "32.00"),
      microdata_offer("3 lb", "60.00"),
    ],
  )
  stdout = """
    Not compared
    ------------
    site/kenya.html:4:5: this price has no code, and no one bag size
    site/kenya.html:5:5: this price has no code, and no one bag size

    Not in every source
    -------------------
    Kenya Nyeri (500 g, one-time): not found in the page

    1 page, 3 feed items (3 matched, 0 unmatched), 0 disagreements

    """
  expect check(xml, html) == CommandResult { exit_code: 1, stdout }
}

test "a price whose thousands are set apart is read whole" with scenarios {
  xml = feed_of([
    feed_item("K250", "Kenya Nyeri - 250g", "350.00"),
    feed_item("K1", "Kenya Nyeri - 1kg", "1250.00"),
    feed_item("K2", "Kenya Nyeri - 2kg", "2400.00"),
  ])
  html = nyeri_page(
    [
      "<ul>",
      "<li>250g 350 kr</li>",
      "<li>1kg 1 250 kr</li>",
      "<li>2kg 2&nbsp;400 kr</li>",
      "</ul>",
    ],
    [
      microdata_offer("250g", "350.00"),
      microdata_offer("1kg", "1250.00"),
      microdata_offer("2kg", "2400.00"),
    ],
  )
  stdout = "1 page, 3 feed items (3 matched, 0 unmatched), 0 disagreements\n"
  expect check(xml.replace("USD", "SEK"), html.replace("USD", "SEK"), strictly)
    == CommandResult { stdout }
}

test "a price for wide screens is compared, and one in a closed dialog isn't" with scenarios {
  html = nyeri_page(
    [
      "<ul>",
      "<li class='hidden md:block'>250g $19.00</li>",
      each("<li>1kg $55.00</li>", "<li>1kg $55.00 Grind: None In stock</li>"),
      "</ul>",
      "<dialog><p>1kg $40.00</p></dialog>",
    ],
    [microdata_offer("250g", "18.00"), microdata_offer("1kg", "55.00")],
  )
  stdout = """
    Disagreements
    -------------
    Kenya Nyeri (250 g, one-time): price differs, and the page stands alone
      page       $19.00     site/kenya.html:4:29
      microdata  18.00 USD  site/kenya.html:8:68
      feed       18.00 USD  feed.xml:2:1 (item K250)

    1 page, 2 feed items (2 matched, 0 unmatched), 1 disagreement

    """
  expect check(two_sizes(), html) == CommandResult { exit_code: 1, stdout }
}
