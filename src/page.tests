import ./page_tests/helpers { findings, kenya_script, no_size, on_page, read_page, unclear }
import ./samples { kenya, meta, microdata_item, offer_at, product, script }

test "microdata inside a row takes that row's size and terms" {
  expect findings(kenya(["<h2>Subscribe</h2><ul><li>250g $16{offer_at("15")}</ul>"]))
    == ["250 g, subscription: $16.00", "microdata 250 g, subscription: 15.00"]
}

test "a lone price takes its identity from the microdata" {
  expect findings(kenya(["<p>$18</p>", meta("sku", "K1"), offer_at("17")]))
    == ["no size, one-time: $18.00 K1", "microdata no size, one-time: 17.00 K1"]
}

test "neither source takes the other's stock" {
  page = read_page(kenya(["<ul><li>250g $18 sold out{offer_at("18")}</ul>"]))
  expect page.offers.map(offer => offer.availability) == [:out_of_stock, none]
}

test "a price that could be of either kind is reported and not compared" {
  bag = meta("name", "250g")
  expect findings(kenya([
    "<p>250g $18<p>250g subscription $16</p>",
    offer_at("18", [bag]),
    offer_at("16", [bag]),
  ]))
    == [
      "250 g, one-time: $18.00",
      "250 g, subscription: $16.00",
      "microdata 250 g, one-time: 18.00",
      unclear,
    ]
  expect findings(kenya(["<p>250g subscription $16</p>", offer_at("18")]))
    == ["250 g, subscription: $16.00", unclear]
  expect findings(kenya(["<p>250g $18, or $16 by subscription"]))
    == ["one line has several prices, and it's unclear which is which"]
}

test "an interval alone shows that a lower price may be the subscribers'" {
  offers = ["18", "16"].map(price => offer_at(price, [meta("sku", "K")]))
  expect findings(kenya(["<p>250g $18<p>250g monthly $16</p>", offers.join("")])).last() == unclear
}

test "a headline price is reported only if no variant has it" {
  expect findings(kenya(["<p>$18<ul><li>250g $18</ul>"])) == ["250 g, one-time: $18.00"]
  expect findings(kenya(["<p>$17<ul><li>250g $18</ul>"]))
    == ["250 g, one-time: $18.00", "this price has no code, and no one bag size"]
}

test "a page with no prices is reported" {
  expect findings(kenya([])) == ["no visible price was found"]
}

test "a page is known by its file's name and its canonical address" {
  page = read("site/Kenya/index.html", "<link rel=canonical href='https://shop.example/p/nyeri/'>")
  expect page.slugs == ["kenya", "nyeri"]
  expect slug("https://shop.example/p/nyeri?variant=2#buy") == "nyeri"
  expect slug("/product.php?id=1") != slug("/product.php?id=2")
}

table Fragment | text: Str {
  title        | "<h1>Kenya</h1>"
  heading      | "<h2>Related</h2>"
  product      | "<div id=a itemscope itemtype=Product itemprop=hasVariant itemref='a b'>"
  offer        | "<div id=b itemscope itemprop=offers><b itemprop=price>$18</b>"
  end          | "</div>"
  grid         | "<table><tr>"
  cell         | "<td colspan=99999999999 rowspan=2>"
  menu         | "<select><optgroup label=$9><option>"
  link         | "<a href=/peru>Peru</a>"
  size         | "<p>9223372036854775 kg"
  price        | "<li>$92233720368547758"
  stock        | "<p>Sold out"
  choice       | "<label><input type=radio>1kg monthly, in stock"
  detail       | "<dt>Roast"
  card         | "<div><a href=/peru><img></a><h3>Peru</h3>"
}

test "any jumble of markup gives an offer or a problem" (fragments: List<Fragment>) {
  page = read_page(fragments.map(fragment => fragment.text).join(""))
  expect page.offers.size + page.problems.size > 0
}

test "microdata is paired with the sold-out row that it's in, or else with the lone price" {
  (small, large) = ("250 g, one-time: $18.00", "1 kg, one-time: out of stock")
  expect findings(kenya(["<ul><li>250g $18<li>1kg sold out{offer_at("55")}</ul>"]))
    == [small, large, "microdata 1 kg, one-time: 55.00"]
  menu = "<select><option>250g<option>1kg sold out</select>"
  expect findings(kenya([
    "<p>$18</p>",
    each(menu + offer_at("18"), "<div>{menu}{offer_at("18")}</div>"),
  ])) == [small, large, "microdata 250 g, one-time: 18.00"]
}

test "two products' addresses may differ only in their query" {
  expect slug("https://shop.example/product?id=1") != slug("https://shop.example/product?id=2")
}

test "each style of address tells two products apart, but not two links to one" {
  style = "https://shop.example" + each(
    "/products/_",
    "/_.html",
    "/_/index.html",
    "/_/p",
    "/_/250g",
    "/?product=_",
    "/en/product?id=_",
    "/shop/?p=_",
    "/view.php?id=_",
    "/view.asp?id=_",
  )
  (ours, theirs) = (style.replace("_", "kenya"), style.replace("_", "peru"))
  expect slug(ours) != slug(theirs)
  joint = if ours.has('?') { "&" } else { "?" }
  expect slug("{ours}{joint}variant=2&utm_source=feed#buy") == slug(ours)
}

test "wording that only resembles a panel, cents, a count, terms or stock changes nothing" {
  own = "<p>12 oz $18</p>"
  body = each(
    "<h2>One of our best sellers</h2>{own}",
    "<h2>You may enjoy it with milk</h2>{own}",
    "<div><p>Juicy and bright.</p><h3>Pairs well with</h3><p>Cake</p></div>{own}",
    "<div class=priceAndCompareAtWrapper>{own}</div>",
    "<ol class=list-decimal><li><b>$18</b> <b>12</b> oz</ol>",
    "<p>12 oz bag x 18 $",
    "<p>12 oz $18 / second day delivery",
    "<p>12 oz $18 each 2-day delivery",
    "<table><tr><th>Size<th>Price<th>Sold out<tr><td>12 oz<td>$18<td>No</table>",
    "<div>{own}</div><h2>Gear</h2><div><a href=/mug>Mug</a><p>Sold out</div>",
    "<label><input type=radio checked>12 oz $18</label><label><input type=radio>Monthly</label>",
    "<label><input type=radio>Subscribe</label><label><input type=radio checked>12 oz $18</label>",
    own + microdata_item("", "Product", ["4 stars"]),
  )
  expect on_page(body) == ["12 oz, one-time: $18.00"]
}

test "a part of an address that's more than a size names the product" {
  name = each("espresso-250g", "coffee-1kg", "250g-subscription")
  expect slug("/products/{name}") == name
}

test "a unit price after a bag's changes nothing, wherever that bag's size is given" {
  rate = each("$72.00 / 1 kg", "($32.66/1lb)", "72 USD / 1 Kilo", "$72 / 1 kg, $33 / 1 lb")
  for layout in [
    "<p>250g $18 _</p><p>$55 / 1 kg</p>",
    "<p>$18 / 250g <small>_</small></p>",
    "<select><option>250g $18 _<option>2 x 1kg $100 _</select>",
    "<ul><li>250g $18<br>_<li>$55 / 1 kg</ul>",
    "<ul><li><h3>250g</h3><p>$18</p><p>Sold out</p><div><p>_</div><li>1kg $55</ul>",
    "<h2>250g</h2><p>$18 _</p><h2>1kg</h2><p>$55 / 1 kg</p>",
    "<table><tr><td>250g<td>$18<br>_<tr><td>1kg<td>$55 / 1 kg</table>",
    "<table><tr><th><th>250g<th>500g<tr><td>Once<td>$18 _<td>$32<p>_</table>",
    "<p>$18 _</p><select><option>250g<option>1kg</select>",
    "<p>250g $18</p><ul><li><a href=/peru>Peru</a> 500g $30 _</ul>",
  ] {
    body = layout.replace("_", rate)
    expect (body, on_page(body)) == (body, on_page(layout.replace("_", "")))
  }
}

test "any other amount per 1 kg is that bag's price" {
  layout = each(
    "<p>250g $18</p><p>_</p>",
    "<p>250g $18<br>_</p>",
    "<ul><li>_<br>250g $18</ul>",
    "<ul><li>Whole bean<ul><li>250g $18<li>_</ul></ul>",
    "<table><tr><td>250g $18<td>_</table>",
    "<ul><li>2.2 lb $55<br>_ monthly</ul>",
    "<table><tr><td>1kg<td>$55<br>_ monthly<tr><td>250g<td>$18 ($72 / 1 kg)</table>",
    "<ul><li>250g was $18<br>_</ul>",
    "<p>_ ($23 / 1 lb)</p>",
  )
  found = on_page(layout.replace("_", "$50 / 1 kg"))
  expect found.any(offer => offer.starts_with("1 kg") and offer.ends_with("$50.00"))
  expect found == on_page(layout.replace("_", "1 kg $50"))
}

test "a price is the same however its thousands are separated" {
  gap = each("'", "’", "&nbsp;", "&#x202f;", " ")
  amount = each("1_250", "12_050,50", "120_000", "1_250_000.50")
  trailing = [
    "1kg # kr",
    "1kg <b>#</b> <b>kr</b>",
    "#€ 1kg",
    "# SEK / 1kg",
    "5kg # kr # kr/kg",
    "1kg $# USD",
  ]
  leading = ["1kg CHF #", "1kg CHF#", "<b>$</b><b>#</b> 500 g", "5kg $# ($# / 1 kg)"]
  for pattern in if gap == " " { trailing[..] } else { trailing[..] + leading[..] } {
    line = "<p>" + pattern.replace("#", amount)
    expected = on_page(line.replace("_", ""))
    expect expected is [offer] and offer.contains(amount.replace("_", "").replace(",", "."))
    expect (line, on_page(line.replace("_", gap))) == (line, expected)
  }

  written = amount.replace("_", gap) + if gap == " " { " kr" } else { "" }
  for price in [meta("price", written.replace("'", "&#39;")), "<b itemprop=price>{written}</b>"] {
    page = read_page(kenya([microdata_item("offers", "Offer", [meta("sku", "K1"), price])]))
    stated = page.offers.last()?.price else panic("the microdata has a price")
    expect "{stated.amount}".starts_with(amount.replace("_", "").replace(",", "."))
  }
}

test "JSON-LD that can't be compared is listed, unless it only repeats a price" {
  for (offer, problem) in [
    (`{'price': 18}`, ""),
    (`{'price': 17}`, no_size),
    (`{'name': '250g', 'price': 16}`, unclear),
    (`{'name': '1kg', 'price': 55, 'price': 50}`, "price is missing or unreadable"),
    (`{'name': '1kg', 'price': 55, 'availability': true}`, "availability is missing or unreadable"),
  ] {
    offers = kenya_script("\{'name': '250g', 'price': 18}, {offer}")
    page = read_page("<h1>Kenya</h1><p>250g $18<p>250g monthly $16</p>{offers}")
    expect page.problems.map(each => each.message).join(", ") == problem
  }
}

test "a lone price, its microdata and its JSON-LD take their identity from any one of them" {
  (name, offer) = each(("250g", "250 g, one-time: _"), ("SKU: K1", "no size, one-time: _ K1"))
  var names = ["", "", ""]
  names[each(0..3)] = name
  found = findings(kenya([
    "<p>{names[0]} $18</p>",
    offer_at("17", [meta("name", names[1])]),
    kenya_script("\{'name': '{names[2]}', 'price': 16}"),
  ]))

  (shown, in_json_ld) = (offer.replace("_", "$18.00"), "JSON-LD " + offer.replace("_", "16.00"))

  // Microdata takes a size from the page, but never a code.
  if name == "250g" or names[1] == name {
    expect found == [shown, "microdata " + offer.replace("_", "17.00"), in_json_ld]
  } else {
    expect found == [shown, in_json_ld, no_size]
  }
}

test "a lone offer in JSON-LD is paired only with a lone price that may be the same" {
  bare = kenya_script(`{'price': 18}`)
  menu = "<select><option>250g<option>1kg sold out</select>"
  expect findings(kenya(["<p>$18</p>", menu, bare])).last() == "JSON-LD 250 g, one-time: 18.00"
  expect findings(kenya(["<p>250g $18<p>1kg $55</p>", bare])).last() == no_size
  expect findings(kenya(["<p>250g subscription $16</p>", bare])).last() == unclear
  expect findings(kenya(["<p>250g $18</p>", kenya_script(`{'name': '1kg', 'price': 55}`)]))
    == ["250 g, one-time: $18.00", "JSON-LD 1 kg, one-time: 55.00"]
}

test "an offer's url doesn't take the place of its product's code" {
  json = product("Kenya", ["'sku': 'K1'", `'offers': {'url': '/kenya?variant=1', 'price': 55}`])
  expect findings(kenya(["<p>250g $18<p>1kg $55</p>", script(json)])).last()
    == "JSON-LD no size, one-time: 55.00 K1 kenya?variant=1"
}

test "a range isn't paired with an offer, but leaves its size to the microdata beside it" {
  expect findings(kenya(["<p>$18 - $55<p>250g $18</p>", offer_at("18")])) == [
    "250 g, one-time: $18.00",
    "microdata 250 g, one-time: 18.00",
    "no size, one-time: $18.00 to $55.00",
  ]
  expect findings(kenya(["<ul><li>250g $18 - $20{offer_at("18")}<li>1kg $55</ul>"])) == [
    "1 kg, one-time: $55.00",
    "microdata 250 g, one-time: 18.00",
    "250 g, one-time: $18.00 to $20.00, surely that size",
  ]
}

test "another way to buy, offered after a price or a range, changes nothing that's read" {
  alternative = each(
    " — or subscribe and save 10%",
    " (OR: Subscribe & save $2)",
    " per bag, or subscribe monthly",
    ", or 10% off every 2 weeks",
    "</b> <i>or</i> <b>subscription",
    " or buy once",
  )
  price = each("$18", "18,00 €", "was $20 now $18", "$18 – $20")
  for layout in [
    "<p>250g _</p><p>1kg $55</p>",
    "<p>250g one-time _</p>",
    "<p>250g weekly _</p>",
    "<h2>Subscription</h2><ul><li>250g _<li>1kg $50</ul>",
    "<div><h3>250g</h3><p>_</p><p>Sold out</p></div><div><h3>1kg</h3><p>$55</p></div>",
    "<table><tr><th><th>Once<th>Monthly<tr><td>250g<td>_<td>$16</table>",
    "<p>_</p><select><option>250g<option>1kg</select>",
    "<select><option>250g _<option>1kg $55</select>",
  ] {
    (plain, body) = (layout.replace("_", price), layout.replace("_", price + alternative))
    expect (body, on_page(body)) == (body, on_page(plain))
  }
}

test "a second price after 'or subscribe' is never dropped, nor drops the first" {
  first = each("$18", "buy now $18", "Regular price $20 Sale price $18", "$18 – $20")
  second = each(", or subscribe for $16", " each or subscribe now $16", " or $16 monthly")
  expect on_page("<p>250g {first}{second}")
    == ["one line has several prices, and it's unclear which is which"]
}

test "an 'or' that offers no other way to buy leaves a price its terms" {
  for (body, found) in [
    ("<p>250g $16 weekly or monthly", "250 g, subscription: $16.00"),
    ("<p>250g $16 every 2 or 4 weeks", "250 g, subscription: $16.00"),
    ("<p>250g $16, filter or espresso, monthly", "250 g, subscription every month: $16.00"),
    ("<p>250g: or subscribe for $16", "250 g, subscription: $16.00"),
    ("<p>250g was $18, or subscribe for $16", "250 g, subscription: $16.00"),
    ("<h2>Pay $5 shipping, or subscribe</h2><p>250g $16", "250 g, subscription: $16.00"),
    ("<p>250g, buy once or subscribe: $16", "{unclear}"),
  ] {
    expect (body, on_page(body)) == (body, [found])
  }
}

test "'or subscribe' still shows that its line is an offer, and that there are subscriptions" {
  expect on_page("<h2>250g</h2><ul><li>$18 or subscribe and get a mug</ul>")
    == ["250 g, one-time: $18.00"]
  expect on_page("<p>250g $18 or 10% off monthly<p>250g $16")
    == ["250 g, one-time: $18.00", unclear]
  expect on_page("<label><input type=checkbox>250g $18 or subscribe</label><select><option>Weekly")
    == ["250 g, one-time: $18.00"]
}

test "a price or a range before 'or subscribe' isn't put in doubt by what follows it" {
  price = each("$18", "$18 – $20")
  rest = each(
    "<button>Subscribe</button>",
    "<select><option>Every 2 weeks<option>Monthly</select>",
    "<p>250g $19 – $21<p>250g $22",
  )
  expect on_page("<p>250g {price} or subscribe and save 10%</p>{rest}")
    == on_page("<p>250g {price} one-time</p>{rest}")
}

test "a sold-out subscription after 'or' is listed, and doesn't make the price sold out" {
  wording =
    each("subscribe (sold out)", "monthly: sold out", "subscribe. Subscriptions are sold out")
  expect on_page("<p>1kg $55 or {wording}")
    == ["1 kg, one-time: $55.00", "the wording about stock contradicts itself"]
  expect on_page(
    each("<p>1kg $55 or subscribe and save 10% - Sold out", "<p>Sold out: 1kg $55 or subscribe")
  ) == ["1 kg, one-time: $55.00 out of stock"]
}
