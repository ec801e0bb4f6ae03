import ./panels { without_panels }
import ./samples { summary }

fn shown(body: Str, title: Str = "<h1>Kenya</h1>") -> List<Text> {
  content = without_panels(Document.from_html("{title}{body}"))
  read_visible(content).listings.map(summary)
}

test "a price is described by its own line" {
  expect shown(
    "<ul><li data-sku=k1>250g whole bean $18 in stock<li>1kg espresso $55 a bag, monthly"
  )
    == [
      "250 g, whole bean, one-time: $18.00 in stock K1",
      "1 kg, espresso, subscription every month: $55.00",
    ]
}

test "cards and flat layouts keep each size with its own price and stock" {
  body = each(
    "<div><h3>250g</h3><p>$18<p>In stock</div><div><p>Sold out<p>$60<p>1kg</div>",
    "<h3>250g</h3><p>$18<p>In stock<h3>1kg</h3><p>$60<p>Sold out",
    "<p>250g<br>$18<br>In stock<br>1kg<br>$60<br>Sold out",
    "<p>250g<p>In stock<p>$18<p>1kg<p>Sold out<p>$60",
    "<p>$18<p>250g<p>In stock<p>$60<p>1kg<p>Sold out",
    "<dl><dt>250g<dd>$18<dd>In stock<dt>1kg<dd>$60<dd>Sold out</dl>",
  )
  expect shown(body) == ["250 g, one-time: $18.00 in stock", "1 kg, one-time: $60.00 out of stock"]
}

test "a heading gives its terms to its own section and no other" {
  body = each(
    "<h2>Subscribe and save 10%</h2><p>250g $16<p>1kg $54<h2>Sizes</h2><p>250g $18",
    "<div><p>Subscription<ul><li>250g $16<li>1kg $54</ul></div><p>250g $18",
    "<div><h3>Subscribe</h3><div><h3>250g</h3>$16</div><div><h3>1kg</h3>$54</div></div>250g $18",
    "<select><optgroup label=Subscription><option>250g $16<option>1kg $54</optgroup><option>250g $18",
    "<p>Our subscribers pay less:<p>250g $16<p>1kg $54<p>Buy once<p>250g $18",
  )
  expect shown(body)
    == ["250 g, subscription: $16.00", "1 kg, subscription: $54.00", "250 g, one-time: $18.00"]
}

test "a lone price is for the chosen size and terms, and any grind" {
  body = """
    <p>$60<p>SKU: K-1KG <select><option>250g - sold out<option selected>1kg</select>
    <select><option>Whole bean<option>Filter</select>
    <label><input type=radio checked>One-time</label><label><input type=radio>Subscribe</label>
    """
  expect shown(each(body, "<div>{body}</div>"))
    == ["1 kg, one-time: $60.00 K-1KG", "250 g, one-time: out of stock"]
}

test "prose and newsletters don't make or describe offers" {
  other = each(
    "<p>Free shipping on orders above $40",
    "<p>Gift wrap $3",
    "<p>Try 15 g as espresso, or subscribe for more.",
    "<h2>Subscribe to our newsletter</h2>",
    "<section><h2>Why subscribe?</h2></section>",
  )
  expect shown("{other}<p>$18{other}", title: "<p>Subscribe & save<h1>Kenya 250g</h1>")
    == ["250 g, one-time: $18.00"]
}

test "an invitation to subscribe after a price leaves its terms unclear" {
  body = "<p>250g $18</p><button>Subscribe & save</button>"
  expect shown(each(body, "<div>{body}</div>")) == ["250 g, unclear terms: $18.00"]
  expect shown("<p>250g $16<p>Delivered monthly") == ["250 g, subscription every month: $16.00"]
}

test "a sold-out size with no price doesn't describe its neighbors" {
  tag = each("li", "div")
  expect shown("<ul><{tag}>250g $18</{tag}><{tag}>500g sold out</{tag}><{tag}>1kg $60</{tag}></ul>")
    == ["250 g, one-time: $18.00", "500 g, one-time: out of stock", "1 kg, one-time: $60.00"]
}

test "a badge above the prices covers them all, but a code there doesn't" {
  expect shown("<p>Sold out<p>SKU: K1<ul><li>250g $18<li>1kg $60</ul>")
    == ["250 g, one-time: $18.00 out of stock", "1 kg, one-time: $60.00 out of stock"]
}

test "a price in a table is described by its row and its column" {
  rows = each(
    "<tr><th>Size<th>Price<th>Subscription<tr><td>250g<td>$18<td>$16",
    "<tr><td><td>1kg<td>250g<tr><td>Once<td>Sold out<td>$18<tr><td>Subscribe<td>$54 off<td>$16",
    "<tr><td rowspan=2>250g<td>$18<td>One-time<tr><td>$16<td>Subscription",
    "<thead><tr><td><td colspan=2>250g<tr><td><td>Once<td>Subscribe<tbody><tr><td><td>$18<td>$16",
    "<tr><th colspan=2>One-time<tr><td>250g<td>$18<tr><th colspan=2>Subscribe<tr><td>250g<td>$16",
  )
  sold_out: List<Text> = if rows.contains("Sold out") {
    ["1 kg, one-time: out of stock"]
  } else {
    []
  }

  expect shown("<table>{rows}</table>")
    == sold_out + ["250 g, one-time: $18.00", "250 g, subscription: $16.00"]
}

test "a row's stock and code stay in that row" {
  body = """
    <table><caption>Whole bean</caption>
    <tr><td>100g<td>Sold out<td>
    <tr data-sku=K1><td>250g<td>$18<td>Pre-order
    <tr><td>1kg<td>$60<td>
    </table>
    """
  expect shown(body) == [
    "100 g, whole bean, one-time: out of stock",
    "250 g, whole bean, one-time: $18.00 preorder K1",
    "1 kg, whole bean, one-time: $60.00",
  ]
}

test "the selected size counts even under a later heading" {
  expect shown("<p>$60<h3>Size</h3><select><option>250g<option selected>Large 1kg</select>")
    == ["1 kg, one-time: $60.00"]
}

test "a menu of intervals makes a subscription only if the shopper has no other say" {
  menu = "<select><option>Every 2 weeks<option>Monthly"
  fortnightly: List<Text> = ["250 g, subscription every 2 weeks: $18.00"]
  expect shown("<p>250g $18</p><label><input type=checkbox>Subscribe</label>{menu}")
    == ["250 g, one-time: $18.00"]
  expect shown("<p>250g $18</p>{menu}") == fortnightly
  expect shown("<p>Why not subscribe?<p>250g $18</p>{menu}<option>One-time") == fortnightly
  expect shown("<p>Why not subscribe?<p>250g $18</p>{menu}") == fortnightly
}

fn detail_layouts(name: Str, value: Str) -> List<Text> {
  [
    "<table><tr><th>Origin<td>Kenya<tr><th>{name}<td>{value}</table>",
    "<table><tr><td>Origin<td>Kenya<td>{name}<td>{value}</table>",
    "<table><tr><th>{name}<th>Origin<tr><td>{value}<td>Kenya</table>",
    "<dl><dt>{name}<dd>{value}</dl>",
    "<p>{name}</p><p>{value}</p>",
    "<p><b>{name}:</b><br>{value}</p>",
    "<div><h4>{name}</h4><ul><li>{value}</ul></div>",
  ]
}

test "what a page says of the roast or of brewing changes no offer" {
  name = each(
    "Roast",
    "ROAST LEVEL",
    "Body",
    "Acidity",
    "Strength",
    "Intensity",
    "Sweetness",
    "Recommended brewing",
    "Best for",
  )
  value = each("Medium", "Ground for filter")
  (before, after) = each(
    ("", "<ul><li>250g $18<li>1kg $60</ul>"),
    ("<p>250g</p><p>$18</p>", ""),
    ("<div><h3>250g</h3>", "<p>$18</div><div><h3>1kg</h3><p>$60</div>"),
    ("", "<p>Whole bean<p>250g $18<p>Espresso<p>250g $19"),
    ("<p>250g<p>$18<p>Sold out</p>", "<p>1kg<p>$60"),
  )
  plain = shown("{before}{after}")
  for detail in detail_layouts(name, value)
      + ["<p>{name}: {value}</p>", "<p>{name} | {value}</p>"] {
    expect shown("{before}{detail}{after}") == plain
  }
}

test "a detail that names the grind gives one" {
  detail = each(detail_layouts("Grind", "Medium"))
  expect shown("{detail}<p>250g $18") == ["250 g, medium, one-time: $18.00"]
}

test "a detail may have several values, or share its line with others" {
  detail = each(
    "<dl><dt>Best for<dd>Filter<dd>Espresso<dt>Grind<dd>Whole bean</dl>",
    "<h4>Brewing</h4><ul><li>Filter<li>Espresso</ul><p>Whole bean",
    "<fieldset><legend>Roast</legend><label>Light</label><label>Medium</label></fieldset>Whole bean",
    "<table><tr><td>Roasted for<td>Filter<td>Espresso<td>Grind<td>Whole bean</table>",
    "<p>Grind: Whole bean, Roast: Medium, Body: Medium",
    "<table><tr><td>Degree of roast (1-5)<td>Medium</table><p>Whole bean",
    "<p>Best for: Filter | Espresso | Whole bean",
    "<p>Roast: Medium · Grind: Whole bean",
    "<p>Best for espresso, filter<br>Whole bean",
  )
  expect shown("<div><p>250g $18</p>{detail}</div>") == ["250 g, whole bean, one-time: $18.00"]
}

test "a grind that follows other words about the roast is kept" {
  before = each(
    "<h1>House Roast</h1><p>",
    "<h1>House Roast</h1><h2>House Roast</h2><p>",
    "<h1>Kenya</h1><p>Medium roast<p>",
    "<h1>Kenya</h1><p>Roast: Light<p>",
    "<h1>Kenya</h1><p>Roast<p>Light<p>",
    "<h1>Kenya</h1><p>Roasted to order<p>",
    "<h1>Kenya</h1><h2>Dark roast - ",
    "<h1>Kenya</h1><h2>Roast details</h2><dl><dt>Grind<dd>",
    "<h1>Kenya</h1><h2>Brewing</h2><div><h3>",
  )
  ending = if before.ends_with("<h3>") { "</h3>" } else { "</h2></dl>" }
  expect shown("{before}Espresso{ending}<p>250g $18", title: "")
    == ["250 g, espresso, one-time: $18.00"]
}

test "a price's own line, row and column give its grind, whatever they're called" {
  body = each(
    "<p>Roast<p>Medium, 250g $18",
    "<table><tr><th>Roast<td>Medium<td>250g<td>$18</table>",
    "<table><tr><th>Size<th>Roast<th>Price<tr><td>250g<td>Medium<td>$18</table>",
    "<table><tr><th>Size<th>Roast<th>Medium<tr><td>250g<td>Light<td>$18</table>",
  )
  expect shown(body) == ["250 g, medium, one-time: $18.00"]
}

test "a heading with an amount still gives its terms" {
  expect shown("<h2>Subscribe and get $5 credit</h2><ul><li>250g $16<li>1kg $50</ul>")
    == ["250 g, subscription: $16.00", "1 kg, subscription: $50.00"]
}

test "an amount changes nothing in wording that leads up to prices" {
  frame = each("<h2>_</h2>", "<legend>_</legend>", "<summary>_</summary>", "<p>_:</p>")
  (first, second) = each(("Subscribe", "Buy once"), ("Buy once", "Subscribe"))
  body = "{frame.replace("_", "{first} and get AMOUNT credit")}<p>250g $16<p>1kg $50</p>"
    + "{frame.replace("_", "{second} and get AMOUNT credit")}<p>500g $30<p>2kg $90</p>"
  expect shown(body.replace("AMOUNT", each("$5", "5 €"))) == shown(body.replace("AMOUNT", "some"))
}

test "how often a coffee is roasted isn't a subscription" {
  expect shown("<div><p>250g $18</p><p>Roasted weekly in Leeds.</p></div>")
    == ["250 g, one-time: $18.00"]
}

test "a roasting schedule or a recipe changes no offer, wherever it is" {
  often = each("weekly", "every week", "every 2 days")
  remarks = detail_layouts(each("Roasting", "Roasted"), often)
    + detail_layouts("Brewing", "15 g")
    + [
      "<h4>Roasted fresh {often}</h4>",
      "<p>We roast {often} in Leeds.</p>",
      "<p>Roasting: {often}</p>",
      "<p>A coffee to drink every day.</p>",
      "<p>We brew 15 g to a cup.</p>",
      "<p>Use 300 g of water.</p>",
    ]
  (before, after) = each(
    ("", "<ul><li>250g $18<li>1kg $60</ul>"),
    ("<div><p>$18</p>", "</div>"),
    ("<h2>Subscribe</h2>", "<p>250g $16"),
    ("", "<p>250g monthly $16"),
  )
  for remark in remarks {
    expect (remark, shown("{before}{remark}{after}")) == (remark, shown("{before}{after}"))
  }
}

test "a size or an interval that only follows talk of the roast still counts" {
  body = each(
    "<h2>Signature Roast</h2><p>Monthly<p>250g<p>$16",
    "<h2>Signature Roast</h2><p>250g<p>Monthly<p>$16",
    "<div><p>$16<p>A 250g bag to brew, roasted and delivered monthly.</div>",
    "<p>250g of freshly roasted coffee every month $16",
  )
  expect shown(body) == ["250 g, subscription every month: $16.00"]
}

test "a price is the same whichever of its parts are in elements of their own" {
  (parts, price) = each((["$", "18", ".", "50"], "$18.50"), (["18", ",", "50", " €"], "18.50 EUR"))
  split =
    parts.map(part => each("_", "<b>_</b>", "<sup><b>_</b></sup>").replace("_", part)).join("")
  expect (split, shown("<p>250g: {split}")) == (split, ["250 g, one-time: {price}"])
}

test "cents need no point if their element sets them apart, but other numbers aren't cents" {
  cents = each("<sup><b>50</b></sup>", "<span class=price-cents>50</span>")
  expect shown("<p>250g $18{cents}") == ["250 g, one-time: $18.50"]
  expect shown(each("<p>$18, <b>12</b> oz", "<p><b>$18</b><b>12</b> oz"))
    == ["12 oz, one-time: $18.00"]
}

test "a price in a card's footer is read" {
  expect shown("<div><h3>1kg</h3><footer>$59</footer></div>") == ["1 kg, one-time: $59.00"]
}

test "a card is read the same whichever elements it's made of" {
  (card, top, bottom) =
    (each("div", "li", "form", "section"), each("div", "header"), each("div", "footer"))
  (label, price) =
    each(("1kg monthly", "$59"), ("Monthly", "1kg $59"), ("Large 1kg", "1kg $59 monthly"))
  body = "<{card}><{top}>{label}</{top}><{bottom}>{price}</{bottom}></{card}>"
  expect shown("{body}<div><footer>Cart $0</footer></div><footer>$0</footer>")
    == ["1 kg, subscription every month: $59.00"]
}

test "a column of prices per kilogram has no offers" {
  expect shown("<table><tr><th>Size<th>Price<th>Price per kg<tr><td>250g<td>$18<td>$72</table>")
    == ["250 g, one-time: $18.00"]
}

test "no column of other amounts changes the offers from beside them" {
  other = each("Was", "RRP", "You save", "Unit price", "Per 100 g", "Price / lb", "$/oz")
  (head, row) =
    each(("<th>Price<th>{other}", "<td>$18<td>$2"), ("<th>{other}<th>Per bag", "<td>$72<td>$18"))
  expect shown("<table><tr><th>Size{head}<tr><td>250g{row}<tr><td>1kg{row}</table>")
    == ["250 g, one-time: $18.00", "1 kg, one-time: $18.00"]
}
