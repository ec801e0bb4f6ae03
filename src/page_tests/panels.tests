// Panels and other Products change nothing that's read of the coffee.
import ../page { Page }
import ../samples { meta, microdata_item, offer_at, reference, script }
import ./helpers { kenya_script, on_page, read_page }

const lookalike = "this microdata may or may not be for the page's coffee"

const panel_opening = "<h2>You may also like</h2><p>Peru 250g $15</p>"

// Each has a place for its contents.
const panel_frames: [Str] = [
  "<div class=related>_</div>",
  "<div class=related-products-with-slider>_</div>",
  "<div id=productRecommendations>_</div>",
  "<aside aria-label='You may also like'>_</aside>",
  "<div itemprop=isRelatedTo itemscope>_</div>",
  "<section><h2>You may also like</h2>_</section>",
  "<section><header><h2>You may also<br>like</h2></header>_</section>",
  "<section><h2 class=related-title>Related</h2>_</section>",
  "<section><div><p>Hand picked</p><h2>More from Hilltop</h2></div>_</section>",
  "<div><div class=title>Related products</div>_</div>",
  "<h2>More coffees under $20</h2>_<h2>Details</h2>",
  "<details><summary>Similar coffees</summary>_</details>",
  "<fieldset><legend>Goes well with</legend>_</fieldset>",
]

// Each of these would change the coffee's offers if it were read.
fn panel_contents() -> List<Text> {
  [
    "<p>250g $7</p>",
    "<ul><li>250g sold out</ul>",
    "<p>1kg $7</p><select><option selected>2kg monthly</select><p>Sold out</p>",
    "<table><tr><th>Size<th>Subscription<tr><td>250g<td>$7</table>",
    "<article><h1>Peru</h1><p>250g $7</article>",
    "<p>$7</p>{offer_at("7", [meta("name", "250g"), meta("sku", "K1")])}",
    "<div id=more><p>$7</p>{offer_at("7", [meta("name", "1kg")])}</div>",
    "<link rel=canonical href=/products/peru><p>250g $7</p>",
  ]
}

// Its itemref reaches for anything with the id "more", as in a panel.
fn read_product(body: Str) -> Page {
  read_page("<div itemscope itemtype=Product itemref=more>{body}</div>")
}

fn problems_beside(title: Str, products: Str) -> List<Text> {
  page = read_page("<h1>{title}</h1><p>250g $18</p>{products}")
  page.problems.map(problem => problem.message)
}

fn product_named(name: Str) -> Text {
  microdata_item("", "Product", [
    "<b itemprop=name>{name}</b> Juicy",
    offer_at("11", [meta("sku", "A")]),
  ])
}

test "no panel changes what's read of the coffee, whatever it holds and wherever it is" {
  title = "<h1 itemprop=name>Kenya</h1>"
  own = each(
    "<p>250g $18</p>{offer_at("18", [meta("sku", "K1")])}",
    "<p>$55</p><select><option>1kg<option>250g - sold out</select>",
    "<h2>Subscribe</h2><ul><li>250g $16</ul><h2>One-time</h2><ul><li>250g $18</ul>",
  )
  expected = read_product(title + own)
  expect expected.offers.size >= 2 and expected.problems.is_empty()
  frame = each(panel_frames)
  for contents in panel_contents() {
    panel = frame.replace("_", contents)
    for body in ["{panel}{title}{own}", "{title}{panel}{own}", "{title}{own}{panel}"] {
      expect (body, read_product(body)) == (body, expected)
    }
  }
}

test "a section that sounds like a panel but sells nothing changes nothing that's read" {
  title = "<h1 itemprop=name>Kenya</h1><p>250g $18</p>"
  heading = each("Pairs well with", "We recommend", "Tastes similar to blackcurrant")
  advice = each("<h2>_</h2>", "<h3>_</h3>").replace("_", heading) + "<p>A slice of lemon cake</p>"
  own = "<p>1kg $55</p>{offer_at("55", [meta("name", "1kg")])}"
  for rest in [
    "_<div><h2>Sizes</h2>{own}</div>",
    "_<section><header><h2>Subscribe</h2></header>{own}</section>",
    "<div>_</div><div><h2>Order</h2>{own}</div>",
    "<section>_</section>{own}",
    "<aside>_</aside>{own}",
  ] {
    expect read_product(title + rest.replace("_", advice))
      == read_product(title + rest.replace("_", ""))
  }
}

test "no offer before the heading that ends a panel changes what's read, in any block" {
  top = "<h1 itemprop=name>Kenya</h1><p>250g $18</p>"
  own = "<h2>Sizes</h2><p>1kg $55</p>{offer_at("55", [meta("name", "1kg")])}"
  opening = each(panel_opening, "<div><h3>Related</h3></div><p>Peru 250g $15</p>")
  block = each(
    "<div>OTHER OWN</div>",
    "<section><div><div>OTHER</div></div><div>OTHER OWN</div></section>",
    microdata_item("", "Product", [meta("name", "Kenya"), "OTHER OWN"]),
    microdata_item("offers", "AggregateOffer", [meta("priceCurrency", "USD"), "OTHER OWN"]),
  )
  large = meta("name", "1kg")
  expected = read_product(top + block.replace("OTHER", "").replace("OWN", own))
  expect expected.offers.size == 3 and expected.problems.is_empty()
  for other in [
    offer_at("40", [large]),
    "<div id=more itemprop=offers itemscope>{large}{meta("price", "40")}</div>",
    microdata_item("offers", "AggregateOffer", [offer_at("40", [large])]),
    microdata_item("hasVariant", "Product", [large, offer_at("40")]),
    microdata_item("", "Offer", [
      meta("price", "40"),
      microdata_item("itemOffered", "Product", [large]),
    ]),
    "<select><optgroup label='1kg $40'></optgroup></select>",
  ] {
    body = top + opening + block.replace("OTHER", other).replace("OWN", own)
    expect (body, read_product(body)) == (body, expected)
  }
}

test "an Offer or a table around the heading that ends a panel is kept whole" {
  title = "<h1 itemprop=name>Kenya</h1>"
  own = each(
    offer_at("55", [meta("sku", "K1"), "<h2>Sizes</h2><p>1kg $55</p>"]),
    "<table><tr><th><th><h2>Once</h2><th>Monthly<tr><td>1kg<td>$55<td>$50</table>",
  )
  expect read_product(title + own).offers.size == 2
  expect read_product(title + panel_opening + own) == read_product(title + own)
}

test "a script in a panel isn't read, reported or referred to" {
  own = kenya_script("\{'name': '250g', 'price': 18}, {reference("o")}") + "<p>250g $18</p>"
  inside = each(kenya_script(`{'@id': 'o', 'name': '1kg', 'price': 7}`), script("broken"))
  for panel in [
    "<aside class=related-products>_</aside>",
    "<section><h2>You may also like</h2><p>Peru 250g $7</p>_</section>",
    "<section>_<h2>You may also like</h2><p>Peru 250g $7</p></section>",
    "<h2>You may also like</h2>_<h2>Peru</h2><p>250g $7</p>_",
    "<h2>You may also like</h2><p>Peru 250g $7</p><div>_<h2>Sizes</h2><p>1kg $55</div>",
    "<ul><li>_<a href=/peru>Peru</a> 250g $7</ul>",
  ] {
    expect (panel, on_page(own + panel.replace("_", inside)))
      == (panel, on_page(own + panel.replace("_", "")))
  }
}

test "the words in a script announce no panel" {
  list = script(`{'@type':'ItemList','name':'You may also like'}`)
  rest = kenya_script(`{'name': '250g', 'price': 17}`) + "<p>250g $18"
  expect on_page(list + rest) == ["250 g, one-time: $18.00", "JSON-LD 250 g, one-time: 17.00"]
}

test "a page's only microdata is listed if it has a longer name than the heading's" {
  expect problems_beside("Kenya", product_named("Hilltop Kenya")) == [lookalike]
}

test "a page's only microdata is read or listed, unless it's plainly another coffee's" {
  words = ["Hilltop", "Kenya", "Nyeri", "AA"].filter(_ => each(false, true))
  name = words.join(" ")
  is_alike = name.contains("Kenya Nyeri") or "Kenya Nyeri".contains(name)
  problems = problems_beside("Kenya Nyeri", product_named(name))
  expect (name, problems.has(lookalike)) == (name, is_alike and name != "Kenya Nyeri")
  expect problems_beside("Kenya Nyeri", product_named("Kenya Nyeri") + product_named(name)) == []
}
