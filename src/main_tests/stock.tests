// Whole runs on pages that say something is sold out.
import server/scenarios { CommandResult }
import ../main { check }
import ../samples { script }
import ./helpers {
  both_agree, feed_item, feed_of, json_ld_offer, large, microdata_offer, nyeri_page, selling, small,
  strictly, two_sizes,
}

test "a sold-out size with no price is compared" with scenarios {
  html = nyeri_page(
    ["<ul>", "<li>250g $18.00 In stock</li>", "<li>1kg Sold out</li>", "</ul>"],
    [microdata_offer("250g", "18.00"), microdata_offer("1kg", "55.00")],
  )
  stdout = """
    Disagreements
    -------------
    Kenya Nyeri (1 kg, one-time): availability differs, and the page stands alone
      page       out of stock  site/kenya.html:5:5
      microdata  in stock      site/kenya.html:9:68
      feed       in stock      feed.xml:3:1 (item K1)

    1 page, 2 feed items (2 matched, 0 unmatched), 1 disagreement

    """
  expect check(two_sizes(), html) == CommandResult { exit_code: 1, stdout }
}

test "a sold-out option's price is not stated" with scenarios {
  xml = feed_of([
    feed_item("K250", "Kenya Nyeri - 250g - Whole Bean", "18.00"),
    feed_item("K1", "Kenya Nyeri - 1kg - Whole Bean", "52.00", "out_of_stock"),
  ])
  html = nyeri_page(
    [
      "<select>",
      "<option selected>250g / Whole Bean - $18.00</option>",
      "<option disabled>1kg / Whole Bean - Sold out</option>",
      "</select>",
    ],
    [
      microdata_offer("250g / Whole Bean", "18.00"),
      microdata_offer("1kg / Whole Bean", "55.00", "OutOfStock"),
    ],
  )
  stdout = """
    Disagreements
    -------------
    Kenya Nyeri (1 kg, whole bean, one-time): price differs, and no source stands alone
      page       not stated  site/kenya.html:5:18
      microdata  55.00 USD   site/kenya.html:9:68
      feed       52.00 USD   feed.xml:3:1 (item K1)

    1 page, 2 feed items (2 matched, 0 unmatched), 1 disagreement

    """
  expect check(xml, html) == CommandResult { exit_code: 1, stdout }
}

test "a sold-out cell is for its own row and column" with scenarios {
  xml = feed_of([
    feed_item("K250", "Kenya Nyeri - 250g", "18.00"),
    feed_item("K250M", "Kenya Nyeri - 250g - Every month", "16.00"),
    feed_item("K1", "Kenya Nyeri - 1kg", "55.00"),
    feed_item("K1M", "Kenya Nyeri - 1kg - Every month", "50.00"),
  ])
  html = nyeri_page(
    [
      "<table>",
      "<tr><th>Size</th><th>One-time</th><th>Every month</th></tr>",
      "<tr><td>250g</td><td>$18.00</td><td>$16.00</td></tr>",
      "<tr><td>1kg</td><td>$55.00</td><td>Sold out</td></tr>",
      "</table>",
    ],
    [
      microdata_offer("250g one-time", "18.00"),
      microdata_offer("250g every month", "16.00"),
      microdata_offer("1kg one-time", "55.00"),
      microdata_offer("1kg every month", "50.00", "OutOfStock"),
    ],
  )
  stdout = """
    Disagreements
    -------------
    Kenya Nyeri (1 kg, subscription every month): availability differs, and the feed stands alone
      page       out of stock  site/kenya.html:6:36
      microdata  out of stock  site/kenya.html:14:68
      feed       in stock      feed.xml:5:1 (item K1M)

    1 page, 4 feed items (4 matched, 0 unmatched), 1 disagreement

    """
  expect check(xml, html) == CommandResult { exit_code: 1, stdout }
}

test "a lone price isn't for a sold-out option that can't be chosen" with scenarios {
  xml = feed_of([
    feed_item("K250", "Kenya Nyeri - 250g", "18.00", "out_of_stock"),
    feed_item("K1", "Kenya Nyeri - 1kg", "55.00"),
  ])
  html = nyeri_page(
    ["<p>$55.00</p>", "<select><option disabled>250g - Sold out<option>1kg</select>"],
    [microdata_offer("250g", "18.00", "OutOfStock"), microdata_offer("1kg", "55.00")],
  )
  expect check(xml, html) == CommandResult { stdout: both_agree }
}

test "a theme's hidden badge doesn't fail a page that's selling" with scenarios {
  html = nyeri_page(
    [
      "<div><div><p>$18.00</p><p>$18.00</p></div>",
      "<span class='badge price__badge-sold-out'>Sold out</span></div>",
      "<select><option selected>250g</option><option>1kg</option></select>",
      "<button>Add to cart</button>",
    ],
    [microdata_offer("250g", "18.00"), microdata_offer("1kg", "55.00")],
  )
  stdout = """
    Not in every source
    -------------------
    Kenya Nyeri (1 kg, one-time): not found in the page

    1 page, 2 feed items (2 matched, 0 unmatched), 0 disagreements

    """
  (arguments, exit_code) = each(("feed.xml site", 0), (strictly, 1))
  expect check(two_sizes(), html, arguments) == CommandResult { exit_code, stdout }
}

test "'Sold out' counts in a form that asks for an email address" with scenarios {
  xml = feed_of([
    feed_item("K250", "Kenya Nyeri 250g", "18.00"),
    feed_item("K500", "Kenya Nyeri 500g", "32.00"),
    feed_item("K1", "Kenya Nyeri 1kg", "55.00"),
  ])
  email = "<input type=email>"
  html = nyeri_page(
    [
      "<div><p>250g $18.00</p><form>{email}<button>Subscribe</button></form></div>",
      "<div><p>500g $32.00</p><form><label>Gift recipient {email}</label><button disabled>Sold out</button></form></div>",
      "<div><p>1kg $55.00</p><form><p>Sold out</p>{email}<button>Notify me</button></form></div>",
    ],
    [
      script(selling([
        json_ld_offer(small, "18"),
        json_ld_offer("'name': '500g'", "32"),
        json_ld_offer(large, "55"),
      ])),
    ],
    in_product: false,
  )
  stdout = """
    Disagreements
    -------------
    Kenya Nyeri (500 g, one-time): availability differs, and the page stands alone
      page     out of stock  site/kenya.html:3:9
      JSON-LD  in stock      site/kenya.html:7:1
      feed     in stock      feed.xml:3:1 (item K500)
    Kenya Nyeri (1 kg, one-time): availability differs, and the page stands alone
      page     out of stock  site/kenya.html:4:9
      JSON-LD  in stock      site/kenya.html:8:1
      feed     in stock      feed.xml:4:1 (item K1)

    1 page, 3 feed items (3 matched, 0 unmatched), 2 disagreements

    """
  expect check(xml, html) == CommandResult { exit_code: 1, stdout }
}

test "a bag that isn't back yet is out of stock" with scenarios {
  xml = feed_of([
    feed_item("K250", "Kenya Nyeri 250g", "18.00"),
    feed_item("K500", "Kenya Nyeri 500g", "32.00"),
    feed_item("K1", "Kenya Nyeri 1kg", "55.00"),
    feed_item("K2", "Kenya Nyeri 2kg", "99.00", "out_of_stock"),
    feed_item("K3", "Kenya Nyeri 3kg", "140.00", "out_of_stock"),
  ])
  html = nyeri_page(
    [
      "<p>250g $18.00 Back in stock, 12 left</p>",
      "<p>500g $32.00 In stock: 0</p>",
      "<p>1kg $55.00 Back in stock 15 Feb</p>",
      "<p>2kg $99.00 Back in stock on 2027-02-15</p>",
      "<p>3kg $140.00 Back in stock mid-February</p>",
    ],
    [
      script(selling([
        json_ld_offer(small, "18"),
        json_ld_offer("'name': '500g'", "32"),
        json_ld_offer(large, "55"),
        json_ld_offer("'name': '2kg'", "99", "OutOfStock"),
        json_ld_offer("'name': '3kg'", "140", "OutOfStock"),
      ])),
    ],
    in_product: false,
  )
  stdout = """
    Disagreements
    -------------
    Kenya Nyeri (500 g, one-time): availability differs, and the page stands alone
      page     out of stock  site/kenya.html:3:4
      JSON-LD  in stock      site/kenya.html:9:1
      feed     in stock      feed.xml:3:1 (item K500)
    Kenya Nyeri (1 kg, one-time): availability differs, and the page stands alone
      page     out of stock  site/kenya.html:4:4
      JSON-LD  in stock      site/kenya.html:10:1
      feed     in stock      feed.xml:4:1 (item K1)

    1 page, 5 feed items (5 matched, 0 unmatched), 2 disagreements

    """
  expect check(xml, html) == CommandResult { exit_code: 1, stdout }
}
