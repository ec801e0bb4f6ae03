// Which variant the wording about stock is for, with a price or without one.
import ../samples { kenya, meta, offer_at }
import ./helpers { on_page, read_page, stray }

const cart_button = "<button>Add to cart</button>"

// Each has a place for a form's contents.
const form_layouts: [Str] = [
  "<div><p>250g $18</p></div><div><p>1kg $55</p><form>_</form></div>",
  "<p>250g $18</p><p>1kg $55</p><form>_</form>",
  "<form>_</form><ul><li>250g $18<li>1kg $55</ul>",
  "<ul><li>250g $18<li>1kg $55</ul><form>_</form>",
  "<p>250g $18</p><div><h3>1kg</h3><form>_</form></div>",
  "<table><tr><td>250g<td>$18<td><tr><td>1kg<td>$55<td><form>_</form></table>",
  "<p>$55</p><select><option>1kg<option>250g</select><form>_</form>",
]

test "a bag that's temporarily out of stock is out of stock" {
  expect on_page("<p>250g $18</p><p>Temporarily out of stock</p>")
    == ["250 g, one-time: $18.00 out of stock"]
}

test "a word that only resembles a denial or a date leaves a bag in stock" {
  wording = each("Buy once <b>In stock", "Decaf: No <b>In stock", "Back in stock <b>2 day delivery")
  expect on_page("<p>250g $18 {wording}") == ["250 g, one-time: $18.00 in stock"]
}

test "'Grind: None' changes no stock that's stated after it" {
  grind = each("Grind: None", "GRIND:none", "<b>Grind:</b> <i>None</i>", "Grind : None")
  for stock in ["In stock", "Sold out", "Back in stock", "Back in stock soon", "None in stock"] {
    body = "<p>1kg $55 _ {stock}"
    expect (stock, on_page(body.replace("_", grind))) == (stock, on_page(body.replace("_", "")))
  }

  for body in ["<h2>1kg</h2><p>$55 {grind} In stock", "<p>1kg $55<p>{grind} In stock"] {
    expect on_page(body) == ["1 kg, one-time: $55.00 in stock"]
  }

  other = each("Availability:", "Grind: Whole bean")
  expect on_page("<p>1kg $55 {other} None in stock")[0].ends_with("out of stock")
}

test "wording that gives two kinds of stock is listed, and the price is still compared" {
  expect on_page("<p>250g $18 in stock, sold out")
    == ["250 g, one-time: $18.00", "the wording about stock contradicts itself"]
}

test "a sold-out size or subscription doesn't pass its stock on to another" {
  body = each(
    "<h2>Subscription</h2><p>Sold out<p>250g $16<p>250g one-time $18",
    "<p>Subscription<p>Sold out<p>250g $16<p>One-time<p>250g $18",
    "<h2>1kg</h2><p>Sold out<p>$55<p>250g $18",
    "<div><p>250g $18<p>We hear that 500g and 1kg bags sold out in a week.</div>",
    "<div><p>250g one-time $18<p>We hear that the subscription sold out in a week.</div>",
    "<button>250g</button><button>1kg sold out</button><p>250g $18<p>1kg $55",
    "<div><p>250g $18<p>1kg<p>Sold out</p><button>Notify me when back in stock</button></div>",
    "<div><p>Subscription<ul><li>250g sold out<li>1kg sold out</ul></div><p>250g $18",
    "<div><h3>250g</h3><p>$18<h3>1kg</h3><ul><li>Beans: sold out<li>Filter: sold out</ul></div>",
    "<div><h3>250g</h3><ul><li>$18<li>Subscription - sold out</ul></div>",
    "<table><tr><td>1kg<td>Sold out</table><p>250g<p>$18",
    "<table><tr><td>250g<td>$18<td>Subscription sold out</table>",
  )
  found = on_page(body)
  expect found.has("250 g, one-time: $18.00")
  expect found.all(offer => offer.contains("$") or offer.ends_with("out of stock"))
}

test "a sold-out fraction of a pound makes no other size sold out" {
  expect on_page("<ul><li>1/3 lb sold out<li>1 lb $22<li>3 lb $60</ul>")
    == ["1 lb, one-time: $22.00", "3 lb, one-time: $60.00", stray]
}

test "wording that describes a price makes no second offer" {
  body = each(
    "<p>250g $18<p>250g: sold out",
    "<p>$18<ul><li>250g<li>Sold out</ul>",
    "<p>$18</p><select><option>1kg<option selected>250g - sold out</select>",
    "<p>$18</p><select><option>250g<option>1kg</select><button>Sold out</button>",
    "<h2>250g - sold out</h2><p>$18",
    "<table><tr><th>Weight<td>250g<tr><th>Availability<td>Sold out</table><p>$18",
    "<table><tr><th>Size<th>Price<th>In stock<tr><td>250g<td>$18<td>Sold out</table>",
    "<div><p>Sold out<h3>250g</h3><p>$18</p><button>Sold out</button></div>",
    "<p>250g $18 sold out</p><p>Last year's 1kg bags sold out in a week.",
  )
  expect on_page(body) == ["250 g, one-time: $18.00 out of stock"]
}

test "a sold-out size is found in other wordings and layouts" {
  notice = each(
    "<ul><li>Large bag, 1kg: sold out, but more is on its way.</ul>",
    "<div><p>Sold out<h3>1kg</h3><button>Sold out</button></div>",
    "<div><p>Large 1kg<p>Currently unavailable</div>",
    "<div><input type=radio id=a><label for=a>1kg</label><b>Sold out</b></div>",
    "<table><tr><th>1kg<tr><td>Sold out</table>",
    "<table><tr><td>1kg<td>Sold out<td>Sold out</table>",
    "<p>Our 1kg bags are sold out.",
    "<p>1kg<br>Sold out",
  )
  expected: List<Text> = ["250 g, one-time: $18.00", "1 kg, one-time: out of stock"]
  expect on_page("<p>250g $18</p>{notice}") == expected
  expect on_page("<div><p>250g $18</p>{notice}</div>") == expected
}

test "a notice may be for several sizes" {
  expect on_page("<p>250g $18<p>500g and 1kg: sold out")
    == ["250 g, one-time: $18.00", "500 g, one-time: out of stock", "1 kg, one-time: out of stock"]
}

test "a page with no price is listed, and its stock is still compared" {
  body = each("<ul><li>250g sold out</ul>", "<p>Sold out</p><select><option>250g</select>")
  expect on_page(body) == ["250 g, one-time: out of stock", "no visible price was found"]
}

test "a notice is no rival to a price" {
  expect on_page("<p>Large 1kg $55</p><h2>Stock</h2><ul><li>250g in stock<li>1kg sold out</ul>")
    == ["1 kg, one-time: $55.00", "250 g, one-time: in stock", "1 kg, one-time: out of stock"]
}

test "a sold-out cell covers each column that it spans, or else its whole row" {
  ending = each("<td colspan=2>Sold out<td>", "<td>-<td>-<td>Sold out")
  found = on_page(
    "<table><tr><th>Size<th>Once<th>Monthly<th>Stock<tr><td>250g<td>$18<td>$16<td><tr><td>1kg{ending}</table>"
  )
  expect found[2..].sorted()
    == ["1 kg, one-time: out of stock", "1 kg, subscription every month: out of stock"]
}

test "a variant in a card or a nested list takes the size that's over it" {
  expect on_page("<div><h3>1kg</h3><p>One-time: sold out<p>Monthly: $50</div>")
    == ["1 kg, one-time: out of stock", "1 kg, subscription every month: $50.00"]
  expect on_page("<ul><li>1kg<ul><li>Filter $55</ul><li>250g<ul><li>Filter sold out</ul></ul>")
    == ["1 kg, filter, one-time: $55.00", "250 g, filter, one-time: out of stock"]
  expect on_page("<div><p>250g $18</p><div><h3>Monthly</h3><p>Sold out</div></div>")
    == ["250 g, one-time: $18.00", "250 g, subscription every month: out of stock"]
}

test "a stray 'Sold out' is listed, unless it's a badge on a page that's selling" {
  (notice, is_badge) = each(
    ("<span class=badge>Sold out</span>", true),
    ("<p class='small soldOutBadge'>Out of stock</p>", true),
    ("<span class=price__badge><b>Sold</b> out</span>", true),
    ("<div class=badges><span>Sold out</span></div>", true),
    ("<b>Sale</b> <span class=badge>Sold out</span><script>'Sold out'</script>", true),
    ("<span>Sold out</span>", false),
    ("<span id=badge>Sold out</span>", false),
    ("<b class=badge>Sale</b> <span>Sold out</span>", false),
    ("<b class=badge>Sold out</b> <span>Sold out</span>", false),
    ("<div class=badges><p>Organic</p><span>Sold out</span></div>", false),
  )
  for (button, is_selling) in [
    (cart_button, true),
    ("<form><button aria-disabled=false><span>ADD TO\n CART</span></button></form>", true),
    ("<input type=submit value='Add to Cart'>", true),
    ("<button disabled>Add to cart</button><button>Add to cart</button>", true),
    ("<p>Add to cart</p>", false),
    ("<button>Notify me</button>", false),
    ("<button disabled>Add to cart</button>", false),
    ("<button aria-disabled=true>Add to cart</button>", false),
    ("<fieldset disabled><button>Add to cart</button></fieldset>", false),
    ("<template><button>Add to cart</button></template>", false),
    ("<div class=related><button>Add to cart</button></div>", false),
    ("<h2>You may also like</h2><p>Peru $7</p><button>Add to cart</button>", false),
  ] {
    prices = "<ul><li>250g $18<li>1kg $55</ul>"
    listed: List<Text> = if is_badge and is_selling { [] } else { [stray] }
    expect (button, on_page(prices + notice + button)) == (button, on_page(prices) + listed)
  }
}

test "a badge that makes an offer sold out does so on a page that's selling" {
  badge = "<span class=badge>Sold out</span>"
  body = each(
    "<p>1kg $55 {badge}</p>",
    "<div><p>1kg $55</p>{badge}</div>",
    "{badge}<ul><li>1kg $55</ul>",
    "<p>250g $18</p><div><h3>1kg</h3>{badge}</div>",
    "<ul><li>250g $18<li>500g $32</ul>{offer_at("55", [meta("name", "1kg"), badge])}",
  )
  page = read_page(kenya([body, each("", cart_button)]))
  sold_out = page.offers.filter(offer => offer.availability == :out_of_stock)
  expect sold_out.map(offer => "{offer.source.name}: {offer.variant}") == ["page: 1 kg, one-time"]
}

test "an email field, and a call to subscribe beside it, change nothing about a form's stock" {
  stock = each(
    "<p>Sold out</p>",
    "<b>OUT OF</b> <b>STOCK</b>",
    "<button disabled>Sold out</button>",
    "<p>Sorry, this coffee is currently unavailable</p>",
    "<p>Sold out - notify me when back in stock</p>",
    "<p>Espresso: sold out</p>",
    "<h4>Monthly</h4><p>Sold out</p>",
    "<h4>Subscribe & save</h4><p>Sold out</p>",
    "<h4>Peru</h4><p>Sold out</p>",
  )
  form = each(
    "_<input type=email><button>Notify me</button>",
    "_<input type=email><button>Subscribe</button>",
    "<h5>Subscribe for news</h5><label>Gift recipient <input type=email></label>_",
    "_<p>Get our weekly email, and hear when the coffee is back in stock.</p><input type=email>",
  )
  for layout in form_layouts {
    body = layout.replace("_", form.replace("_", stock))
    expect (body, on_page(body)) == (body, on_page(layout.replace("_", stock)))
  }
}

test "a form with an email field says nothing unless it shows that something is sold out" {
  contents = each(
    "<button>Subscribe</button>",
    "<h3>Monthly</h3><p>In stock</p>",
    "<button>Notify me when back in stock</button>",
    "<h3>Monthly</h3><p>Email me when it's in stock</p>",
    "<h3>Monthly</h3><p>Almost sold out</p>",
    "<h3>Monthly</h3><p hidden>Sold out</p>",
  )
  for layout in form_layouts {
    body = layout.replace("_", "{contents}<input type=email>")
    expect (body, on_page(body)) == (body, on_page(layout.replace("_", "")))
  }
}
