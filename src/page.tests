import ./page_tests/helpers { findings, kenya_script, no_size, on_page, read_page, stray, unclear }
import ./samples { kenya, meta, microdata_item, offer_at, product, script }

test "microdata inside a row takes that row's size and terms" {
  expect findings(kenya(["<h2>Subscribe</h2><ul><li>250g $16{offer_at("15")}</ul>"]))
    == ["250 g, subscription: $16.00", "microdata 250 g, subscription: 15.00"]
}

test "a lone price takes its identity from the microdata" {
  expect findings(kenya(["<p>$18</p>", meta("sku", "K1"), offer_at("17")]))
    == ["no size, one-time: $18.00 K1", "microdata no size, one-time: 17.00 K1"]
}

test "neither source takes the other's stock" {
  page = read_page(kenya(["<ul><li>250g $18 sold out{offer_at("18")}</ul>"]))
  expect page.offers.map(offer => offer.availability) == [:out_of_stock, none]
}

test "a price that could be of either kind is reported and not compared" {
  bag = meta("name", "250g")
  expect findings(kenya([
    "<p>250g $18<p>250g subscription $16</p>",
    offer_at("18", [bag]),
    offer_at("16", [bag]),
  ]))
    == [
      "250 g, one-time: $18.00",
      "250 g, subscription: $16.00",
      "microdata 250 g, one-time: 18.00",
      unclear,
    ]
  expect findings(kenya(["<p>250g subscription $16</p>", offer_at("18")]))
    == ["250 g, subscription: $16.00", unclear]
  expect findings(kenya(["<p>250g $18, or $16 by subscription"]))
    == ["one line has several prices, and it's unclear which is which"]
}

test "an interval alone shows that a lower price may be the subscribers'" {
  offers = ["18", "16"].map(price => offer_at(price, [meta("sku", "K")]))
  expect findings(kenya(["<p>250g $18<p>250g monthly $16</p>", offers.join("")])).last() == unclear
}

test "a headline price is reported only if no variant has it" {
  expect findings(kenya(["<p>$18<ul><li>250g $18</ul>"])) == ["250 g, one-time: $18.00"]
  expect findings(kenya(["<p>$17<ul><li>250g $18</ul>"]))
    == ["250 g, one-time: $18.00", "this price has no code, and no one bag size"]
}

test "a page with no prices is reported" {
  expect findings(kenya([])) == ["no visible price was found"]
}

test "a page is known by its file's name and its canonical address" {
  page = read("site/Kenya/index.html", "<link rel=canonical href='https://shop.example/p/nyeri/'>")
  expect page.slugs == ["kenya", "nyeri"]
  expect slug("https://shop.example/p/nyeri?variant=2#buy") == "nyeri"
  expect slug("/product.php?id=1") != slug("/product.php?id=2")
}

table Fragment | text: Str {
  title        | "<h1>Kenya</h1>"
  heading      | "<h2>Related</h2>"
  product      | "<div id=a itemscope itemtype=Product itemprop=hasVariant itemref='a b'>"
  offer        | "<div id=b itemscope itemprop=offers><b itemprop=price>$18</b>"
  end          | "</div>"
  grid         | "<table><tr>"
  cell         | "<td colspan=99999999999 rowspan=2>"
  menu         | "<select><optgroup label=$9><option>"
  link         | "<a href=/peru>Peru</a>"
  size         | "<p>9223372036854775 kg"
  price        | "<li>$92233720368547758"
  stock        | "<p>Sold out"
  choice       | "<label><input type=radio>1kg monthly, in stock"
  detail       | "<dt>Roast"
  card         | "<div><a href=/peru><img></a><h3>Peru</h3>"
}

test "any jumble of markup gives an offer or a problem" (fragments: List<Fragment>) {
  page = read_page(fragments.map(fragment => fragment.text).join(""))
  expect page.offers.size + page.problems.size > 0
}

test "a sold-out size or subscription doesn't pass its stock on to another" {
  body = each(
    "<h2>Subscription</h2><p>Sold out<p>250g $16<p>250g one-time $18",
    "<p>Subscription<p>Sold out<p>250g $16<p>One-time<p>250g $18",
    "<h2>1kg</h2><p>Sold out<p>$55<p>250g $18",
    "<div><p>250g $18<p>We hear that 500g and 1kg bags sold out in a week.</div>",
    "<div><p>250g one-time $18<p>We hear that the subscription sold out in a week.</div>",
    "<button>250g</button><button>1kg sold out</button><p>250g $18<p>1kg $55",
    "<div><p>250g $18<p>1kg<p>Sold out</p><button>Notify me when back in stock</button></div>",
    "<div><p>Subscription<ul><li>250g sold out<li>1kg sold out</ul></div><p>250g $18",
    "<div><h3>250g</h3><p>$18<h3>1kg</h3><ul><li>Beans: sold out<li>Filter: sold out</ul></div>",
    "<div><h3>250g</h3><ul><li>$18<li>Subscription - sold out</ul></div>",
    "<table><tr><td>1kg<td>Sold out</table><p>250g<p>$18",
    "<table><tr><td>250g<td>$18<td>Subscription sold out</table>",
  )
  found = on_page(body)
  expect found.has("250 g, one-time: $18.00")
  expect found.all(offer => offer.contains("$") or offer.ends_with("out of stock"))
}

test "wording that describes a price makes no second offer" {
  body = each(
    "<p>250g $18<p>250g: sold out",
    "<p>$18<ul><li>250g<li>Sold out</ul>",
    "<p>$18</p><select><option>1kg<option selected>250g - sold out</select>",
    "<p>$18</p><select><option>250g<option>1kg</select><button>Sold out</button>",
    "<h2>250g - sold out</h2><p>$18",
    "<table><tr><th>Weight<td>250g<tr><th>Availability<td>Sold out</table><p>$18",
    "<table><tr><th>Size<th>Price<th>In stock<tr><td>250g<td>$18<td>Sold out</table>",
    "<div><p>Sold out<h3>250g</h3><p>$18</p><button>Sold out</button></div>",
    "<p>250g $18 sold out</p><p>Last year's 1kg bags sold out in a week.",
  )
  expect on_page(body) == ["250 g, one-time: $18.00 out of stock"]
}

test "a sold-out size is found in other wordings and layouts" {
  notice = each(
    "<ul><li>Large bag, 1kg: sold out, but more is on its way.</ul>",
    "<div><p>Sold out<h3>1kg</h3><button>Sold out</button></div>",
    "<div><p>Large 1kg<p>Currently unavailable</div>",
    "<div><input type=radio id=a><label for=a>1kg</label><b>Sold out</b></div>",
    "<table><tr><th>1kg<tr><td>Sold out</table>",
    "<table><tr><td>1kg<td>Sold out<td>Sold out</table>",
    "<p>Our 1kg bags are sold out.",
    "<p>1kg<br>Sold out",
  )
  expected: List<Text> = ["250 g, one-time: $18.00", "1 kg, one-time: out of stock"]
  expect on_page("<p>250g $18</p>{notice}") == expected
  expect on_page("<div><p>250g $18</p>{notice}</div>") == expected
}

test "a notice may be for several sizes" {
  expect on_page("<p>250g $18<p>500g and 1kg: sold out")
    == ["250 g, one-time: $18.00", "500 g, one-time: out of stock", "1 kg, one-time: out of stock"]
}

test "a page with no price is listed, and its stock is still compared" {
  body = each("<ul><li>250g sold out</ul>", "<p>Sold out</p><select><option>250g</select>")
  expect on_page(body) == ["250 g, one-time: out of stock", "no visible price was found"]
}

test "a notice is no rival to a price" {
  expect on_page("<p>Large 1kg $55</p><h2>Stock</h2><ul><li>250g in stock<li>1kg sold out</ul>")
    == ["1 kg, one-time: $55.00", "250 g, one-time: in stock", "1 kg, one-time: out of stock"]
}

test "microdata is paired with the sold-out row that it's in, or else with the lone price" {
  (small, large) = ("250 g, one-time: $18.00", "1 kg, one-time: out of stock")
  expect findings(kenya(["<ul><li>250g $18<li>1kg sold out{offer_at("55")}</ul>"]))
    == [small, large, "microdata 1 kg, one-time: 55.00"]
  menu = "<select><option>250g<option>1kg sold out</select>"
  expect findings(kenya([
    "<p>$18</p>",
    each(menu + offer_at("18"), "<div>{menu}{offer_at("18")}</div>"),
  ])) == [small, large, "microdata 250 g, one-time: 18.00"]
}

test "a sold-out cell covers each column that it spans, or else its whole row" {
  ending = each("<td colspan=2>Sold out<td>", "<td>-<td>-<td>Sold out")
  found = on_page(
    "<table><tr><th>Size<th>Once<th>Monthly<th>Stock<tr><td>250g<td>$18<td>$16<td><tr><td>1kg{ending}</table>"
  )
  expect found[2..].sorted()
    == ["1 kg, one-time: out of stock", "1 kg, subscription every month: out of stock"]
}

test "a variant in a card or a nested list takes the size that's over it" {
  expect on_page("<div><h3>1kg</h3><p>One-time: sold out<p>Monthly: $50</div>")
    == ["1 kg, one-time: out of stock", "1 kg, subscription every month: $50.00"]
  expect on_page("<ul><li>1kg<ul><li>Filter $55</ul><li>250g<ul><li>Filter sold out</ul></ul>")
    == ["1 kg, filter, one-time: $55.00", "250 g, filter, one-time: out of stock"]
  expect on_page("<div><p>250g $18</p><div><h3>Monthly</h3><p>Sold out</div></div>")
    == ["250 g, one-time: $18.00", "250 g, subscription every month: out of stock"]
}

table Choice        | markup: Str                                  | is_selected: Bool | can_be_picked: Bool {
  plain             | "<option>SIZE"                               | false             | true
  selected          | "<option selected>SIZE"                      | true              | true
  disabled          | "<option disabled>SIZE"                      | false             | false
  sold_out          | "<option disabled>SIZE - Sold out"           | false             | false
  stuck             | "<option selected disabled>SIZE - Sold out"  | true              | false
  in_disabled_group | "<optgroup disabled><option>SIZE</optgroup>" | false             | false
}

// Returns the priced offers without their stock, and then the problems.
fn prices_on(body: Str) -> List<Text> {
  found = on_page(body).filter(line => line.contains("$") or not line.ends_with("stock"))
  found.map(line => copy line.trim_suffix(" out of stock"))
}

fn around_lone_price(menu: Str) -> List<Text> {
  ["<p>$55</p>{menu}", "{menu}<p>$55</p>", "<div><p>$55</p>{menu}</div>"]
}

test "a lone price is for the size that a browser shows as chosen, or else isn't compared" {
  sizes = ["250 g", "500 g", "1 kg"]
  choices = [each(Choice.all), each(Choice.all), each(Choice.all)]
  var options = "", selected = List<Str>(), default = List<Str>()
  for at, choice in choices {
    options.add(choice.markup.replace("SIZE", sizes[at]))
    if choice.is_selected { selected.push(sizes[at]) }
    if choice.can_be_picked and default.is_empty() { default.push(sizes[at]) }
  }

  for (kind, chosen) in [
    ("", if selected.is_empty() { default[..] } else { selected.last_items(1) }),
    ("size=3", selected.last_items(1)),
    ("multiple", selected[..]),
  ] {
    expected = if chosen is [size] { "{size}, one-time: $55.00" } else { "{no_size}" }
    for body in around_lone_price("<select {kind}>{options}</select>") {
      expect (body, prices_on(body)) == (body, [expected])
    }
  }
}

test "a lone price doesn't take the terms of an option that can't be chosen" {
  for body in around_lone_price(
    "<p>1kg</p><select><option disabled>One-time<option>Monthly</select>"
  ) {
    expect prices_on(body) == ["1 kg, subscription every month: $55.00"]
  }
}

test "a lone price takes the label of the chosen option's group, and of no other" {
  (first, second, variant) = each(
    ("label=250g><option>Filter", "label=1kg><option>Filter", "250 g, filter, one-time"),
    ("label=250g><option>Filter", "label=1kg><option selected>Filter", "1 kg, filter, one-time"),
    ("label=250g disabled><option>Filter", "label=1kg><option>Filter", "1 kg, filter, one-time"),
    ("label=One-time><option>1kg", "label=Subscription><option>1kg", "1 kg, one-time"),
    (
      "label=One-time><option>1kg",
      "label=Weekly><option selected>1kg",
      "1 kg, subscription every week",
    ),
  )
  for body in around_lone_price("<select><optgroup {first}<optgroup {second}</select>") {
    expect (body, on_page(body)) == (body, ["{variant}: $55.00"])
  }
}

test "a chosen group that only says to subscribe leaves the price before it unclear" {
  menu = "<select><optgroup label=Once><option>1kg<optgroup label=Subscribe><option selected>1kg"
  expect on_page("<p>$55</p>{menu}") == [unclear]
}

test "a sold-out option has its group's size, and an option has its group's stock" {
  group = each("label=250g><option>Filter - sold out", "label='Sold out'><option>250g filter")
  for body in around_lone_price("<select><option>1kg filter<optgroup {group}</select>") {
    expect (body, on_page(body).sorted())
      == (body, ["1 kg, filter, one-time: $55.00", "250 g, filter, one-time: out of stock"])
  }
}

test "a lone price isn't compared if a title or a label contradicts the chosen size" {
  heading = each("<h1>Kenya 12 oz</h1>", "<h1>Kenya</h1><p>Net weight 12 oz</p>")
  menu = "<select><option>340g<option selected>1kg</select>"
  above = read_page("{heading}<p>$55</p>{menu}")
  expect above.offers.is_empty() and above.problems.map(problem => problem.message) == [no_size]

  // Here the chosen size is the nearer.
  below = read_page("{heading}<h2>Size</h2>{menu}<p>$55</p>")
  expect below.offers.map(offer => "{offer.variant}") == ["1 kg, one-time"]

  for body in around_lone_price("<select><option>340g<option>1kg</select>") {
    page = read_page(heading + body)
    expect page.offers.size == 1 and page.problems.is_empty()
  }
}

test "a price whose own line has a size keeps it, whatever is chosen" {
  expect on_page("<p>250g $18</p><select><option>250g<option selected>1kg</select>")
    == ["250 g, one-time: $18.00"]
}

test "wording that gives two kinds of stock is listed, and the price is still compared" {
  expect on_page("<p>250g $18 in stock, sold out")
    == ["250 g, one-time: $18.00", "the wording about stock contradicts itself"]
}

test "the price beside an unchosen radio button is for that button's size" {
  body = """
    <div><input type=radio name=size id=a checked><label for=a>250g</label><b>$18</b></div>
    <div><input type=radio name=size id=b><label for=b>1kg</label><b>$55</b></div>
    """
  expect on_page(body) == ["250 g, one-time: $18.00", "1 kg, one-time: $55.00"]
}

const choice_layouts: [Str] = [
  "<label>INPUT NAME PRICE</label>",
  "<label>INPUT<div>NAME</div><div>PRICE</div></label>",
  "<label>INPUT NAME</label><p>PRICE</p>",
  "<div>INPUT<label for=ID>NAME</label><b>PRICE</b></div>",
  "<li><div><label>INPUT NAME</label></div><p>PRICE</li>",
  "<tr><td><label>INPUT NAME</label><td>PRICE",
]

test "choices that have their own prices are read the same whichever is chosen" {
  variants = [
    ("250g", "$18", "250 g, one-time: $18.00"),
    ("500g", "Sold out", "500 g, one-time: out of stock"),
    ("1kg", "$55", "1 kg, one-time: $55.00"),
    ("1kg subscription", "$50", "1 kg, subscription: $50.00"),
  ]
  (layout, chosen) = (each(choice_layouts), each(0..5))
  var rows = "", expected = List<Text>()
  for at, (name, price, offer) in variants {
    input = "<input type=radio name=variant id=ID {if at == chosen { "checked" } else { "" }}>"
    row = layout.replace("INPUT", input).replace("ID", "v{at}")
    rows.add(row.replace("NAME", name).replace("PRICE", price))
    expected.push(offer)
  }

  body = if layout.starts_with("<tr>") { "<table>{rows}</table>" } else { rows }
  expect on_page(body) == expected
}

test "choices that share a price give it just what's chosen" {
  radios = """
    <label><input type=radio name=_ checked>ON</label><label><input type=radio name=_>OFF</label>
    """
  sizes = radios.replace("_", "size").replace("ON", "250g").replace("OFF", "1kg")
  terms = radios.replace("_", "terms").replace("ON", "One-time").replace("OFF", "Subscribe")
  price = "<p>$18</p>"
  body = each("{price}{sizes}{terms}", "{sizes}{price}{terms}", "{sizes}{terms}{price}")
  expect on_page(body) == ["250 g, one-time: $18.00"]
  expect on_page("<div><p>250g $18</p>{terms}</div><div><p>1kg $55</p>{terms}</div>")
    == ["250 g, one-time: $18.00", "1 kg, one-time: $55.00"]
}

test "a bag that's temporarily out of stock is out of stock" {
  expect on_page("<p>250g $18</p><p>Temporarily out of stock</p>")
    == ["250 g, one-time: $18.00 out of stock"]
}

test "two products' addresses may differ only in their query" {
  expect slug("https://shop.example/product?id=1") != slug("https://shop.example/product?id=2")
}

test "each style of address tells two products apart, but not two links to one" {
  style = "https://shop.example" + each(
    "/products/_",
    "/_.html",
    "/_/index.html",
    "/_/p",
    "/_/250g",
    "/?product=_",
    "/en/product?id=_",
    "/shop/?p=_",
    "/view.php?id=_",
    "/view.asp?id=_",
  )
  (ours, theirs) = (style.replace("_", "kenya"), style.replace("_", "peru"))
  expect slug(ours) != slug(theirs)
  joint = if ours.has('?') { "&" } else { "?" }
  expect slug("{ours}{joint}variant=2&utm_source=feed#buy") == slug(ours)
}

test "wording that only resembles a panel, cents, a count, terms or stock changes nothing" {
  own = "<p>12 oz $18</p>"
  body = each(
    "<h2>One of our best sellers</h2>{own}",
    "<h2>You may enjoy it with milk</h2>{own}",
    "<div><p>Juicy and bright.</p><h3>Pairs well with</h3><p>Cake</p></div>{own}",
    "<div class=priceAndCompareAtWrapper>{own}</div>",
    "<ol class=list-decimal><li><b>$18</b> <b>12</b> oz</ol>",
    "<p>12 oz bag x 18 $",
    "<p>12 oz $18 / second day delivery",
    "<p>12 oz $18 each 2-day delivery",
    "<table><tr><th>Size<th>Price<th>Sold out<tr><td>12 oz<td>$18<td>No</table>",
    "<div>{own}</div><h2>Gear</h2><div><a href=/mug>Mug</a><p>Sold out</div>",
    "<label><input type=radio checked>12 oz $18</label><label><input type=radio>Monthly</label>",
    "<label><input type=radio>Subscribe</label><label><input type=radio checked>12 oz $18</label>",
    own + microdata_item("", "Product", ["4 stars"]),
  )
  expect on_page(body) == ["12 oz, one-time: $18.00"]
}

test "a word that only resembles a denial or a date leaves a bag in stock" {
  wording = each("Buy once <b>In stock", "Decaf: No <b>In stock", "Back in stock <b>2 day delivery")
  expect on_page("<p>250g $18 {wording}") == ["250 g, one-time: $18.00 in stock"]
}

test "a part of an address that's more than a size names the product" {
  name = each("espresso-250g", "coffee-1kg", "250g-subscription")
  expect slug("/products/{name}") == name
}

const cart_button = "<button>Add to cart</button>"

test "a stray 'Sold out' is listed, unless it's a badge on a page that's selling" {
  (notice, is_badge) = each(
    ("<span class=badge>Sold out</span>", true),
    ("<p class='small soldOutBadge'>Out of stock</p>", true),
    ("<span class=price__badge><b>Sold</b> out</span>", true),
    ("<div class=badges><span>Sold out</span></div>", true),
    ("<b>Sale</b> <span class=badge>Sold out</span><script>'Sold out'</script>", true),
    ("<span>Sold out</span>", false),
    ("<span id=badge>Sold out</span>", false),
    ("<b class=badge>Sale</b> <span>Sold out</span>", false),
    ("<b class=badge>Sold out</b> <span>Sold out</span>", false),
    ("<div class=badges><p>Organic</p><span>Sold out</span></div>", false),
  )
  for (button, is_selling) in [
    (cart_button, true),
    ("<form><button aria-disabled=false><span>ADD TO\n CART</span></button></form>", true),
    ("<input type=submit value='Add to Cart'>", true),
    ("<button disabled>Add to cart</button><button>Add to cart</button>", true),
    ("<p>Add to cart</p>", false),
    ("<button>Notify me</button>", false),
    ("<button disabled>Add to cart</button>", false),
    ("<button aria-disabled=true>Add to cart</button>", false),
    ("<fieldset disabled><button>Add to cart</button></fieldset>", false),
    ("<template><button>Add to cart</button></template>", false),
    ("<div class=related><button>Add to cart</button></div>", false),
    ("<h2>You may also like</h2><p>Peru $7</p><button>Add to cart</button>", false),
  ] {
    prices = "<ul><li>250g $18<li>1kg $55</ul>"
    listed: List<Text> = if is_badge and is_selling { [] } else { [stray] }
    expect (button, on_page(prices + notice + button)) == (button, on_page(prices) + listed)
  }
}

test "a badge that makes an offer sold out does so on a page that's selling" {
  badge = "<span class=badge>Sold out</span>"
  body = each(
    "<p>1kg $55 {badge}</p>",
    "<div><p>1kg $55</p>{badge}</div>",
    "{badge}<ul><li>1kg $55</ul>",
    "<p>250g $18</p><div><h3>1kg</h3>{badge}</div>",
    "<ul><li>250g $18<li>500g $32</ul>{offer_at("55", [meta("name", "1kg"), badge])}",
  )
  page = read_page(kenya([body, each("", cart_button)]))
  sold_out = page.offers.filter(offer => offer.availability == :out_of_stock)
  expect sold_out.map(offer => "{offer.source.name}: {offer.variant}") == ["page: 1 kg, one-time"]
}

test "a unit price after a bag's changes nothing, wherever that bag's size is given" {
  rate = each("$72.00 / 1 kg", "($32.66/1lb)", "72 USD / 1 Kilo", "$72 / 1 kg, $33 / 1 lb")
  for layout in [
    "<p>250g $18 _</p><p>$55 / 1 kg</p>",
    "<p>$18 / 250g <small>_</small></p>",
    "<select><option>250g $18 _<option>2 x 1kg $100 _</select>",
    "<ul><li>250g $18<br>_<li>$55 / 1 kg</ul>",
    "<ul><li><h3>250g</h3><p>$18</p><p>Sold out</p><div><p>_</div><li>1kg $55</ul>",
    "<h2>250g</h2><p>$18 _</p><h2>1kg</h2><p>$55 / 1 kg</p>",
    "<table><tr><td>250g<td>$18<br>_<tr><td>1kg<td>$55 / 1 kg</table>",
    "<table><tr><th><th>250g<th>500g<tr><td>Once<td>$18 _<td>$32<p>_</table>",
    "<p>$18 _</p><select><option>250g<option>1kg</select>",
    "<p>250g $18</p><ul><li><a href=/peru>Peru</a> 500g $30 _</ul>",
  ] {
    body = layout.replace("_", rate)
    expect (body, on_page(body)) == (body, on_page(layout.replace("_", "")))
  }
}

test "any other amount per 1 kg is that bag's price" {
  layout = each(
    "<p>250g $18</p><p>_</p>",
    "<p>250g $18<br>_</p>",
    "<ul><li>_<br>250g $18</ul>",
    "<ul><li>Whole bean<ul><li>250g $18<li>_</ul></ul>",
    "<table><tr><td>250g $18<td>_</table>",
    "<ul><li>2.2 lb $55<br>_ monthly</ul>",
    "<table><tr><td>1kg<td>$55<br>_ monthly<tr><td>250g<td>$18 ($72 / 1 kg)</table>",
    "<ul><li>250g was $18<br>_</ul>",
    "<p>_ ($23 / 1 lb)</p>",
  )
  found = on_page(layout.replace("_", "$50 / 1 kg"))
  expect found.any(offer => offer.starts_with("1 kg") and offer.ends_with("$50.00"))
  expect found == on_page(layout.replace("_", "1 kg $50"))
}

test "a sold-out fraction of a pound makes no other size sold out" {
  expect on_page("<ul><li>1/3 lb sold out<li>1 lb $22<li>3 lb $60</ul>")
    == ["1 lb, one-time: $22.00", "3 lb, one-time: $60.00", stray]
}

test "a price is the same however its thousands are separated" {
  gap = each("'", "’", "&nbsp;", "&#x202f;", " ")
  amount = each("1_250", "12_050,50", "120_000", "1_250_000.50")
  trailing = [
    "1kg # kr",
    "1kg <b>#</b> <b>kr</b>",
    "#€ 1kg",
    "# SEK / 1kg",
    "5kg # kr # kr/kg",
    "1kg $# USD",
  ]
  leading = ["1kg CHF #", "1kg CHF#", "<b>$</b><b>#</b> 500 g", "5kg $# ($# / 1 kg)"]
  for pattern in if gap == " " { trailing[..] } else { trailing[..] + leading[..] } {
    line = "<p>" + pattern.replace("#", amount)
    expected = on_page(line.replace("_", ""))
    expect expected is [offer] and offer.contains(amount.replace("_", "").replace(",", "."))
    expect (line, on_page(line.replace("_", gap))) == (line, expected)
  }

  written = amount.replace("_", gap) + if gap == " " { " kr" } else { "" }
  for price in [meta("price", written.replace("'", "&#39;")), "<b itemprop=price>{written}</b>"] {
    page = read_page(kenya([microdata_item("offers", "Offer", [meta("sku", "K1"), price])]))
    stated = page.offers.last()?.price else panic("the microdata has a price")
    expect "{stated.amount}".starts_with(amount.replace("_", "").replace(",", "."))
  }
}

test "'Grind: None' changes no stock that's stated after it" {
  grind = each("Grind: None", "GRIND:none", "<b>Grind:</b> <i>None</i>", "Grind : None")
  for stock in ["In stock", "Sold out", "Back in stock", "Back in stock soon", "None in stock"] {
    body = "<p>1kg $55 _ {stock}"
    expect (stock, on_page(body.replace("_", grind))) == (stock, on_page(body.replace("_", "")))
  }

  for body in ["<h2>1kg</h2><p>$55 {grind} In stock", "<p>1kg $55<p>{grind} In stock"] {
    expect on_page(body) == ["1 kg, one-time: $55.00 in stock"]
  }

  other = each("Availability:", "Grind: Whole bean")
  expect on_page("<p>1kg $55 {other} None in stock")[0].ends_with("out of stock")
}

test "JSON-LD that can't be compared is listed, unless it only repeats a price" {
  for (offer, problem) in [
    (`{'price': 18}`, ""),
    (`{'price': 17}`, no_size),
    (`{'name': '250g', 'price': 16}`, unclear),
    (`{'name': '1kg', 'price': 55, 'price': 50}`, "price is missing or unreadable"),
    (`{'name': '1kg', 'price': 55, 'availability': true}`, "availability is missing or unreadable"),
  ] {
    offers = kenya_script("\{'name': '250g', 'price': 18}, {offer}")
    page = read_page("<h1>Kenya</h1><p>250g $18<p>250g monthly $16</p>{offers}")
    expect page.problems.map(each => each.message).join(", ") == problem
  }
}

test "a lone price, its microdata and its JSON-LD take their identity from any one of them" {
  (name, offer) = each(("250g", "250 g, one-time: _"), ("SKU: K1", "no size, one-time: _ K1"))
  var names = ["", "", ""]
  names[each(0..3)] = name
  found = findings(kenya([
    "<p>{names[0]} $18</p>",
    offer_at("17", [meta("name", names[1])]),
    kenya_script("\{'name': '{names[2]}', 'price': 16}"),
  ]))

  (shown, in_json_ld) = (offer.replace("_", "$18.00"), "JSON-LD " + offer.replace("_", "16.00"))

  // Microdata takes a size from the page, but never a code.
  if name == "250g" or names[1] == name {
    expect found == [shown, "microdata " + offer.replace("_", "17.00"), in_json_ld]
  } else {
    expect found == [shown, in_json_ld, no_size]
  }
}

test "a lone offer in JSON-LD is paired only with a lone price that may be the same" {
  bare = kenya_script(`{'price': 18}`)
  menu = "<select><option>250g<option>1kg sold out</select>"
  expect findings(kenya(["<p>$18</p>", menu, bare])).last() == "JSON-LD 250 g, one-time: 18.00"
  expect findings(kenya(["<p>250g $18<p>1kg $55</p>", bare])).last() == no_size
  expect findings(kenya(["<p>250g subscription $16</p>", bare])).last() == unclear
  expect findings(kenya(["<p>250g $18</p>", kenya_script(`{'name': '1kg', 'price': 55}`)]))
    == ["250 g, one-time: $18.00", "JSON-LD 1 kg, one-time: 55.00"]
}

test "an offer's url doesn't take the place of its product's code" {
  json = product("Kenya", ["'sku': 'K1'", `'offers': {'url': '/kenya?variant=1', 'price': 55}`])
  expect findings(kenya(["<p>250g $18<p>1kg $55</p>", script(json)])).last()
    == "JSON-LD no size, one-time: 55.00 K1 kenya?variant=1"
}

test "a range isn't paired with an offer, but leaves its size to the microdata beside it" {
  expect findings(kenya(["<p>$18 - $55<p>250g $18</p>", offer_at("18")])) == [
    "250 g, one-time: $18.00",
    "microdata 250 g, one-time: 18.00",
    "no size, one-time: $18.00 to $55.00",
  ]
  expect findings(kenya(["<ul><li>250g $18 - $20{offer_at("18")}<li>1kg $55</ul>"])) == [
    "1 kg, one-time: $55.00",
    "microdata 250 g, one-time: 18.00",
    "250 g, one-time: $18.00 to $20.00, surely that size",
  ]
}

test "another way to buy, offered after a price or a range, changes nothing that's read" {
  alternative = each(
    " — or subscribe and save 10%",
    " (OR: Subscribe & save $2)",
    " per bag, or subscribe monthly",
    ", or 10% off every 2 weeks",
    "</b> <i>or</i> <b>subscription",
    " or buy once",
  )
  price = each("$18", "18,00 €", "was $20 now $18", "$18 – $20")
  for layout in [
    "<p>250g _</p><p>1kg $55</p>",
    "<p>250g one-time _</p>",
    "<p>250g weekly _</p>",
    "<h2>Subscription</h2><ul><li>250g _<li>1kg $50</ul>",
    "<div><h3>250g</h3><p>_</p><p>Sold out</p></div><div><h3>1kg</h3><p>$55</p></div>",
    "<table><tr><th><th>Once<th>Monthly<tr><td>250g<td>_<td>$16</table>",
    "<p>_</p><select><option>250g<option>1kg</select>",
    "<select><option>250g _<option>1kg $55</select>",
  ] {
    (plain, body) = (layout.replace("_", price), layout.replace("_", price + alternative))
    expect (body, on_page(body)) == (body, on_page(plain))
  }
}

test "a second price after 'or subscribe' is never dropped, nor drops the first" {
  first = each("$18", "buy now $18", "Regular price $20 Sale price $18", "$18 – $20")
  second = each(", or subscribe for $16", " each or subscribe now $16", " or $16 monthly")
  expect on_page("<p>250g {first}{second}")
    == ["one line has several prices, and it's unclear which is which"]
}

test "an 'or' that offers no other way to buy leaves a price its terms" {
  for (body, found) in [
    ("<p>250g $16 weekly or monthly", "250 g, subscription: $16.00"),
    ("<p>250g $16 every 2 or 4 weeks", "250 g, subscription: $16.00"),
    ("<p>250g $16, filter or espresso, monthly", "250 g, subscription every month: $16.00"),
    ("<p>250g: or subscribe for $16", "250 g, subscription: $16.00"),
    ("<p>250g was $18, or subscribe for $16", "250 g, subscription: $16.00"),
    ("<h2>Pay $5 shipping, or subscribe</h2><p>250g $16", "250 g, subscription: $16.00"),
    ("<p>250g, buy once or subscribe: $16", "{unclear}"),
  ] {
    expect (body, on_page(body)) == (body, [found])
  }
}

test "'or subscribe' still shows that its line is an offer, and that there are subscriptions" {
  expect on_page("<h2>250g</h2><ul><li>$18 or subscribe and get a mug</ul>")
    == ["250 g, one-time: $18.00"]
  expect on_page("<p>250g $18 or 10% off monthly<p>250g $16")
    == ["250 g, one-time: $18.00", unclear]
  expect on_page("<label><input type=checkbox>250g $18 or subscribe</label><select><option>Weekly")
    == ["250 g, one-time: $18.00"]
}

// Each has a place for a form's contents.
const form_layouts: [Str] = [
  "<div><p>250g $18</p></div><div><p>1kg $55</p><form>_</form></div>",
  "<p>250g $18</p><p>1kg $55</p><form>_</form>",
  "<form>_</form><ul><li>250g $18<li>1kg $55</ul>",
  "<ul><li>250g $18<li>1kg $55</ul><form>_</form>",
  "<p>250g $18</p><div><h3>1kg</h3><form>_</form></div>",
  "<table><tr><td>250g<td>$18<td><tr><td>1kg<td>$55<td><form>_</form></table>",
  "<p>$55</p><select><option>1kg<option>250g</select><form>_</form>",
]

test "an email field, and a call to subscribe beside it, change nothing about a form's stock" {
  stock = each(
    "<p>Sold out</p>",
    "<b>OUT OF</b> <b>STOCK</b>",
    "<button disabled>Sold out</button>",
    "<p>Sorry, this coffee is currently unavailable</p>",
    "<p>Sold out - notify me when back in stock</p>",
    "<p>Espresso: sold out</p>",
    "<h4>Monthly</h4><p>Sold out</p>",
    "<h4>Subscribe & save</h4><p>Sold out</p>",
    "<h4>Peru</h4><p>Sold out</p>",
  )
  form = each(
    "_<input type=email><button>Notify me</button>",
    "_<input type=email><button>Subscribe</button>",
    "<h5>Subscribe for news</h5><label>Gift recipient <input type=email></label>_",
    "_<p>Get our weekly email, and hear when the coffee is back in stock.</p><input type=email>",
  )
  for layout in form_layouts {
    body = layout.replace("_", form.replace("_", stock))
    expect (body, on_page(body)) == (body, on_page(layout.replace("_", stock)))
  }
}

test "a form with an email field says nothing unless it shows that something is sold out" {
  contents = each(
    "<button>Subscribe</button>",
    "<h3>Monthly</h3><p>In stock</p>",
    "<button>Notify me when back in stock</button>",
    "<h3>Monthly</h3><p>Email me when it's in stock</p>",
    "<h3>Monthly</h3><p>Almost sold out</p>",
    "<h3>Monthly</h3><p hidden>Sold out</p>",
  )
  for layout in form_layouts {
    body = layout.replace("_", "{contents}<input type=email>")
    expect (body, on_page(body)) == (body, on_page(layout.replace("_", "")))
  }
}

test "a price or a range before 'or subscribe' isn't put in doubt by what follows it" {
  price = each("$18", "$18 – $20")
  rest = each(
    "<button>Subscribe</button>",
    "<select><option>Every 2 weeks<option>Monthly</select>",
    "<p>250g $19 – $21<p>250g $22",
  )
  expect on_page("<p>250g {price} or subscribe and save 10%</p>{rest}")
    == on_page("<p>250g {price} one-time</p>{rest}")
}

test "a sold-out subscription after 'or' is listed, and doesn't make the price sold out" {
  wording =
    each("subscribe (sold out)", "monthly: sold out", "subscribe. Subscriptions are sold out")
  expect on_page("<p>1kg $55 or {wording}")
    == ["1 kg, one-time: $55.00", "the wording about stock contradicts itself"]
  expect on_page(
    each("<p>1kg $55 or subscribe and save 10% - Sold out", "<p>Sold out: 1kg $55 or subscribe")
  ) == ["1 kg, one-time: $55.00 out of stock"]
}
