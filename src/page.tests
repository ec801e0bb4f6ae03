// The tests of each subject, such as cards or stock, are in page_tests/.
import ./page_tests/helpers { findings, kenya_script, no_size, on_page, read_page, unclear }
import ./samples { kenya, microdata_item }

table Fragment | text: Str {
  title        | "<h1>Kenya</h1>"
  heading      | "<h2>Related</h2>"
  product      | "<div id=a itemscope itemtype=Product itemprop=hasVariant itemref='a b'>"
  offer        | "<div id=b itemscope itemprop=offers><b itemprop=price>$18</b>"
  end          | "</div>"
  grid         | "<table><tr>"
  cell         | "<td colspan=99999999999 rowspan=2>"
  menu         | "<select><optgroup label=$9><option>"
  link         | "<a href=/peru>Peru</a>"
  size         | "<p>9223372036854775 kg"
  price        | "<li>$92233720368547758"
  stock        | "<p>Sold out"
  choice       | "<label><input type=radio>1kg monthly, in stock"
  detail       | "<dt>Roast"
  card         | "<div><a href=/peru><img></a><h3>Peru</h3>"
}

test "a page is known by its file's name and its canonical address" {
  page = read("site/Kenya/index.html", "<link rel=canonical href='https://shop.example/p/nyeri/'>")
  expect page.slugs == ["kenya", "nyeri"]
  expect slug("https://shop.example/p/nyeri?variant=2#buy") == "nyeri"
  expect slug("/product.php?id=1") != slug("/product.php?id=2")
}

test "a page with no prices is reported" {
  expect findings(kenya([])) == ["no visible price was found"]
}

test "a headline price is reported only if no variant has it" {
  expect findings(kenya(["<p>$18<ul><li>250g $18</ul>"])) == ["250 g, one-time: $18.00"]
  expect findings(kenya(["<p>$17<ul><li>250g $18</ul>"]))
    == ["250 g, one-time: $18.00", "this price has no code, and no one bag size"]
}

test "JSON-LD that can't be compared is listed, unless it only repeats a price" {
  for (offer, problem) in [
    (`{'price': 18}`, ""),
    (`{'price': 17}`, no_size),
    (`{'name': '250g', 'price': 16}`, unclear),
    (`{'name': '1kg', 'price': 55, 'price': 50}`, "price is missing or unreadable"),
    (`{'name': '1kg', 'price': 55, 'availability': true}`, "availability is missing or unreadable"),
  ] {
    offers = kenya_script("\{'name': '250g', 'price': 18}, {offer}")
    page = read_page("<h1>Kenya</h1><p>250g $18<p>250g monthly $16</p>{offers}")
    expect page.problems.map(each => each.message).join(", ") == problem
  }
}

test "wording that only resembles a panel, cents, a count, terms or stock changes nothing" {
  own = "<p>12 oz $18</p>"
  body = each(
    "<h2>One of our best sellers</h2>{own}",
    "<h2>You may enjoy it with milk</h2>{own}",
    "<div><p>Juicy and bright.</p><h3>Pairs well with</h3><p>Cake</p></div>{own}",
    "<div class=priceAndCompareAtWrapper>{own}</div>",
    "<ol class=list-decimal><li><b>$18</b> <b>12</b> oz</ol>",
    "<p>12 oz bag x 18 $",
    "<p>12 oz $18 / second day delivery",
    "<p>12 oz $18 each 2-day delivery",
    "<table><tr><th>Size<th>Price<th>Sold out<tr><td>12 oz<td>$18<td>No</table>",
    "<div>{own}</div><h2>Gear</h2><div><a href=/mug>Mug</a><p>Sold out</div>",
    "<label><input type=radio checked>12 oz $18</label><label><input type=radio>Monthly</label>",
    "<label><input type=radio>Subscribe</label><label><input type=radio checked>12 oz $18</label>",
    own + microdata_item("", "Product", ["4 stars"]),
  )
  expect on_page(body) == ["12 oz, one-time: $18.00"]
}

test "any jumble of markup gives an offer or a problem" (fragments: List<Fragment>) {
  page = read_page(fragments.map(fragment => fragment.text).join(""))
  expect page.offers.size + page.problems.size > 0
}
