fn text_left(source: Str) -> Text {
  without_panels(Document.from_html(source)).html.text_in(root)
}

const product = `itemscope itemtype="https://schema.org/Product"`

test "each kind of panel is erased, wherever it is" {
  panel = each(
    "<div class='grid related-products'><h1>Peru</h1>250g $7</div>",
    "<div id=shopify-section-product-recommendations>250g $7</div>",
    "<product-recommendations>250g $7</product-recommendations>",
    "<aside aria-label='You may also like'>250g $7</aside>",
    "<div itemprop=isSimilarTo {product}><b itemprop=name>Kenya</b> 250g $7</div>",
    "<section><h2>You may also like</h2><h2>Peru</h2>250g $7</section>",
    "<div><p>You may also like:<p>Peru 250g $7</div>",
    "<section><div><h2>Customers also bought</h2>See all</div><ul><li>250g $7</ul></section>",
    "<div {product}><b itemprop=name>Kenya Decaf</b> 250g $7</div>",
    "<ul><li><a href=/peru>Peru</a> 250g $7<li><a href=/e>Espresso 250g $8</a></ul>",
    "<div><h3><a href=/peru>Peru</a></h3><p>250g $7<p>1kg $20</div>",
  )
  expect text_left("{panel}<h1>Kenya</h1> $18") == "Kenya $18"
  expect text_left("<div {product}><h1>Kenya</h1>{panel} $18</div>") == "Kenya $18"
  expect text_left("<h1>Kenya</h1> $18{panel}") == "Kenya $18"
}

test "a bare heading's panel runs to the next heading of its level" {
  source = "<h1>Kenya </h1><h2>Related</h2><h3>Peru</h3> $7 <h2>Sizes</h2> $18"
  expect text_left(source) == "Kenya Sizes $18"
}

test "the main coffee's own parts are kept" {
  part = each(
    "<div class=has-related-products>$18</div>",
    "<li class=recommended>$18</li>",
    "<div class=product-with-related-items>$18</div>",
    "<div><details><summary>Pairs well with</summary>Cake</details><p>$18</div>",
    "<div><a href=#more>Related products</a><p>$18</div>",
    "<div class=related><h2>You may also like</h2></div><p>$18",
    "<div><p>1kg $55</p><h2>You may also like</h2></div><p>$18",
    "<li><a href=/cart/add>250g</a> $18</li>",
    "<div><a href=/help>Size guide</a> <p>$18 <p>$60</div>",
    "<div {product}><b itemprop=name>Kenya 250g</b> $18</div>",
  )
  expect text_left("<h1>Kenya</h1>{part}").contains("$18")
}

test "the logo isn't the coffee's name" {
  html = Document.from_html("<header><h1>Hilltop</h1></header><h1>Kenya AA 250g</h1>")
  expect without_panels(html).name == ["kenya", "aa"]
}

test "a panel's cards may have headings of its own rank" {
  panel = "<h3>You may also like</h3><h3>Peru</h3><p>1kg $7</p><h3>Brazil</h3><p>1kg $8</p>"
  expect text_left("<h1>Kenya </h1>{panel}<h3>Sizes</h3> $18") == "Kenya Sizes $18"
}

test "no price is left of a panel, however it's headed and laid out" {
  heading = each(
    "<h2>You may also like</h2>",
    "<h2>Customers also purchased</h2>",
    "<h2>You might be interested in</h2>",
    "<h2>Recommendations</h2>",
    "<h2>Other products</h2>",
    "<div>You may also&nbsp;like</div>",
    "<div>You may also like these coffees</div>",
  )
  header = each(
    "_",
    "<div>_<p>Free shipping above $40</div>",
    "<div><p>Hand picked</p>_<p>See all</div>",
    "<div><div><p>Hand picked</p>_</div><a href=/all>See all</a></div>",
  )
  for cards in ["<ul><li>Peru 1kg $7</ul>", "<h2>Peru</h2><p>1kg $7<h2>Brazil</h2><p>1kg $7</p>"] {
    panel = header.replace("_", heading) + cards
    for rest in ["{panel}", "<div>{panel}</div>"] {
      left = text_left("<h1>Kenya</h1><p>250g $18</p>{rest}")
      expect (rest, left.contains("$18"), left.contains("$7")) == (rest, true, false)
    }
  }

  for mark in ["relatedItems", "recentlyViewed", "youMayAlsoLike", "recommended-items"] {
    expect text_left("<h1>Kenya</h1><div class={mark}>1kg $7</div>") == "Kenya"
  }
}

test "a serving suggestion doesn't take the next section with it" {
  source = "<h1>Kenya </h1><h2>Pairs well with</h2><p>Cake</p><div><h2>Sizes</h2> $18</div>"
  expect text_left(source) == "Kenya Sizes $18"
}
