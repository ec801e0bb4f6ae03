// These tests draw a coffee's variants, show them in one of many layouts, and compare the page with
// a feed that has everything in stock.
import ./description { range_in }
import ./offer { Range }
import ./page { ShownRange }
import ./samples { item_from, object, offer_from, product, script }

table Showing | price: Str | stock: Str {
  absent      | ""         | ""
  priced      | "$"        | ""
  in_stock    | "$"        | "In stock"
  sold_out    | "$"        | "Sold out"
  bare_out    | ""         | "Sold out"
  bare_in     | ""         | "In stock"
}

data Row { size: Text, terms: Text, amount: Int, showing: Showing }

fn Row.price(self) -> Text {
  if @showing.price.is_empty() { "" } else { "${@amount}" }
}

type Arrangement = list | menu | buttons | cards | paragraphs | headings | definitions | rows | grid

fn write_row(arrangement: Arrangement, row: Row) -> Text {
  (name, price, stock) = ("{row.size} {row.terms}", row.price(), row.showing.stock)
  match arrangement {
    :list => "<li>{name} {price} {stock}"
    :menu => "<option>{name} - {price} {stock}"
    :buttons => "<label><input type=radio><b>{name}</b> {price} {stock}</label>"
    :cards => "<div><h3>{row.size}</h3><p>{row.terms}<p>{price}<p>{stock}</div>"
    :paragraphs => "<p>{name}: {price} {stock}"
    :headings => "<h3>{name}</h3><p>{price}<p>{stock}</p>"
    :definitions => "<dt>{name}<dd>{price}<dd>{stock}"
    :rows => "<tr><td>{row.size}<td>{row.terms}<td>{price}<td>{stock}"
    :grid => "<td>{price} {stock}"
  }
}

// `rows` has each size's one-time purchase, and then its subscription.
fn write_page(arrangement: Arrangement, rows: [Row]) -> Text {
  body = rows.filter(row => row.showing != :absent).map(row => write_row(arrangement, row)).join("")
  match arrangement {
    :list => "<ul>{body}</ul>"
    :menu => "<select>{body}</select>"
    :definitions => "<dl>{body}</dl>"
    :rows => "<table>{body}</table>"
    :grid => {
      lines = rows.chunks(2).map(pair => {
        "<tr><td>{pair[0].size}{pair.map(row => write_row(:grid, row)).join("")}"
      })

      "<table><tr><th>Size<th>One-time<th>Monthly{lines.join("")}</table>"
    }
    else => body
  }
}

fn check_every_arrangement(showings: [Showing; 4], once: Str) {
  rows = [("250g", once), ("250g", "monthly"), ("1kg", once), ("1kg", "monthly")]
  var drawn = List<Row>(), items = List<Item>(), expected = List<Text>()
  for at, (size, terms) in rows {
    row = Row { size, terms, amount: 20 + at, showing: showings[at] }
    drawn.push(row)
    if row.showing == :absent { continue }

    offer = offer_from(:feed, "{size} {terms} ${row.amount} in stock", at)
    items.push(item_from(offer))
    if row.showing.stock == "Sold out" {
      expected.push("Kenya ({offer.variant}): availability differs, and no source stands alone")
    }
  }

  has_price = drawn.any(row => not row.price().is_empty())
  for arrangement in Arrangement.all {
    body = write_page(arrangement, drawn)
    for html in ["<h1>Kenya</h1>{body}", "<h1>Kenya</h1><div>{body}</div>"] {
      report = Report(items, [page.read("kenya.html", html)])
      headlines = report.disagreements.map(finding => copy finding.lines()[0])
      expect (html, headlines, report.unmatched) == (html, expected, [])
      expect (html, report.problems.size) == (html, if has_price { 0 } else { 1 })
    }
  }
}

test "just the sold-out variants are reported, whether or not they have a price" (
  showings: [Showing; 4],
  says_one_time: Bool,
) {
  check_every_arrangement(showings, if says_one_time { "one-time" } else { "" })
}

// A page with one price is the hardest, since all the wording around it may be about that price.
test "a lone price doesn't take the stock of another variant" {
  var showings = [Showing.absent; 4]
  showings[each(0..4)] = each(:bare_out, :bare_in)
  showings[each(0..4)] = :priced
  check_every_arrangement(showings, each("one-time", ""))
}

// Compares a page with a feed of `wordings`, and returns the first line of every finding.
fn headlines_for(body: Str, wordings: [Str]) -> List<Text> {
  items = wordings.map(wording => item_from(offer_from(:feed, wording)))
  report = Report(items, [page.read("kenya.html", "<h1>Kenya</h1>{body}")])
  missing = report.gaps.filter(gap => gap.contains("the feed") or gap.contains("the page"))
  (report.disagreements + report.unmatched + report.problems + missing).map(
    finding => copy finding.lines()[0]
  )
}

fn differs(variant: Str, field: Str = "availability") -> Text {
  "Kenya ({variant}): {field} differs, and no source stands alone"
}

test "a sold-out grind or subscription with no size is for the sizes that it follows" {
  prices = "<ul><li>250g $18<li>1kg $55</ul>"
  grinds = "{prices}<select><option>Whole bean<option>Filter<option>Espresso - sold out</select>"
  feed = ["250g whole bean $18 in stock", "1kg filter $55 in stock"]
  expect headlines_for(grinds, feed).is_empty()
  expect headlines_for(grinds, feed + ["250g espresso $18 in stock"])
    == [differs("250 g, espresso, one-time")]

  terms = "<div><p>250g one-time $18<p>Subscription: sold out</div><div><p>1kg monthly $50</div>"
  expect headlines_for(terms, [
    "250g $18 in stock",
    "250g monthly $16 in stock",
    "1kg monthly $50 in stock",
  ]) == [differs("250 g, subscription every month")]
}

test "a sold-out size is sold out in each grind that has a price" {
  body = "<ul><li>1kg whole bean $55<li>1kg filter $56</ul><h2>Stock</h2><p>1kg sold out"
  expect headlines_for(body, ["1kg whole bean $55 in stock", "1kg filter $56 sold out"])
    .has(differs("1 kg, whole bean, one-time"))
}

test "a grind that's in stock still has the price of its size" {
  body = "<h2>250g</h2><p>$19</p><select><option>Whole bean<option>Filter - in stock</select>"
  expect headlines_for(body, ["250g whole bean $19", "250g filter $18"])
    == [differs("250 g, filter, one-time", "price")]
}

test "a page that says it's sold out never passes against a feed that has it all in stock" {
  wording = each(
    "Sold out",
    "Currently unavailable",
    "Sorry, this product is out of stock at the moment.",
    "Kenya is sold out",
    "Unfortunately the 250g bag is sold out at the moment.",
    "$18 Sold out",
  )
  notice = each("<p>_</p>", "<form><button disabled>_</button></form>").replace("_", wording)
  for prices in [
    "<p>250g $18</p>",
    "<ul><li>250g $18<li>1kg $55</ul>",
    "<select><option>250g $18<option>1kg $55</select>",
    "<table><tr><td>250g<td>$18<tr><td>1kg<td>$55</table>",
  ] {
    for body in ["{notice}{prices}", "{prices}{notice}", "{prices}<h2>Order</h2>{notice}"] {
      found = headlines_for(body, ["250g $18 in stock"])
      expect (body, found.any(finding => not finding.contains("not found in"))) == (body, true)
    }
  }
}

test "a variant is missed only in the sources that are expected of its page" {
  (embedded, of_item, outside_feed): (List<Source>, Str, Str) = each(
    ([:page], "the microdata", "the microdata or the feed"),
    ([:microdata], "the microdata", "the page or the feed"),
    ([:json_ld], "the JSON-LD", "the page or the feed"),
    ([:microdata, :json_ld], "the microdata or the JSON-LD", "the page or the feed"),
  )
  var offers =
    [offer_from(:page, "250g $18")] + embedded.map(source => offer_from(source, "1kg $55"))
  for edit offer in offers { offer.location.file = "kenya" }

  kenya = Page { file: "kenya", title: "Kenya", name: ["kenya"], slugs: [], offers }
  report = Report([item_from(offer_from(:feed, "250g $18"))], [kenya])
  expect report.gaps == [
    "Kenya (250 g, one-time): not found in {of_item}\n",
    "Kenya (1 kg, one-time): not found in {outside_feed}\n",
  ]
  expect report.passes(is_strict: false) and not report.passes(is_strict: true)
}

// The page prices 250 g at $18 and 1 kg at $55.
fn page_with_ranges(name: Str, ranges: [Str]) -> Page {
  var offers = ["250g $18", "1kg $55"].map(wording => offer_from(:page, wording))
  for edit offer in offers { offer.location.file = name }

  shown = ranges.map(text => ShownRange {
    location: offers[0].location,
    range: Range { ends: range_in(text) else panic("that's a range") },
  })

  Page { file: name, title: "", name: [name], slugs: [], offers, ranges: shown }
}

test "each range is compared with its own page's readable prices, after all the offers" {
  items = [
    ("peru", "1kg $55"),
    ("kenya", "250g $18"),
    ("kenya", "1kg"),
    ("kenya", "3kg $150"),
    ("peru", "250g $17"),
  ].map(((name, wording)) => item_from(offer_from(:feed, wording), name))

  report = Report(items, [
    page_with_ranges("kenya", ["$18 - $55"]),
    page_with_ranges("java", ["$18 - $55"]),
    page_with_ranges("peru", ["$16 - $50", "$17 - $55", "$18 - $55"]),
  ])
  expect report.disagreements.map(finding => copy finding.lines()[0]) == [
    "peru (250 g, one-time): price differs, and no source stands alone",
    "kenya (price range): the high end differs from the feed",
    "peru (price range): the low end differs from the feed",
    "peru (price range): the high end differs from the feed",
    "peru (price range): the low end differs from the feed",
  ]
  expect report.disagreements[1].ends_with("  page  $55.00  kenya:1:1\n  feed  $18.00  feed:1:1\n")
  expect report.problems == ["java:1:1: this price range can't be compared with the feed\n"]
}

fn range_differs(end: Str) -> Text { "Kenya (price range): the {end} end differs from the feed" }

// Returns the findings that fail the run, for a page whose JSON-LD has all that the feed does.
fn failures_for(body: Str, wordings: [Str] = ["250g $18", "1kg $55"]) -> List<Text> {
  offers = wordings.map(wording => {
    price = offer_from(:feed, wording).price else panic("each has a price")
    object("Offer", ["'name': '{wording.cut('$').0}'", "'price': {price.amount}"])
  })

  data_block = script(product("Kenya", ["'offers': [{offers.join(", ")}]"]))
  headlines_for(data_block + body, wordings).filter_map(finding => {
    if finding.contains("not found in") { return none }

    if finding.starts_with("kenya.html") { finding.cut(' ').1 else finding } else { finding }
  })
}

fn expect_failures(body: Str, wordings: [Str], expected: [Text]) {
  expect (body, failures_for(body, wordings)[..]) == (body, expected)
}

const in_two_sizes: [Str] = ["250g $18 in stock", "1kg $55 in stock"]

test "a range for the whole coffee takes no size from the page, and changes nothing else" {
  rest = each(
    "",
    "<p>In stock</p>",
    "<select><option>250g<option>1kg</select><p>In stock</p>",
    "<select><option>250g<option selected>1kg</select><p>$55</p>",
    "<label><input type=radio checked>250g</label><label><input type=radio>1kg</label>",
    "<button>250g</button><button>1kg</button>",
    "<p>Size: 250g</p>",
    "<p>Size: 250g</p><p>$18</p>",
    "<p>SKU: K250</p><p>250g $18</p>",
    "<p>250g<p>$18<p>1kg<p>$55</p>",
    "<p>$18<p>250g<p>$55<p>1kg</p>",
    "<table><tr><th>Weight<td>250g</table>",
    "<ul><li>250g $18<li>1kg $55</ul>",
  )
  frame = each("_", "<div>_</div>")
  expect_failures(frame.replace("_", "<p>$18 – $55</p>{rest}"), in_two_sizes, [])
  expect_failures(frame.replace("_", "<p>$18 – $50</p>{rest}"), in_two_sizes, [
    range_differs("high"),
  ])
}

test "a range that's right passes wherever it stands" {
  body = each(
    "<p>Size: 250g</p>_<ul><li>250g $18<li>1kg $55</ul>",
    "<h3>250g</h3><p>$18</p><h3>1kg</h3><p>$55</p>_",
    "<select><option>250g<option>1kg</select>_",
    "<div>_<p>Weight: 250g</p></div><ul><li>250g $18<li>1kg $55</ul>",
    "<div>_<p>Subscribe and save 10%</p></div>",
    "<h2>One-time</h2>_<p>250g<p>$18<p>1kg<p>$55</p>",
    "_<ul><li>250g $18<li>1kg $55</ul>_",
  )
  expect_failures(body.replace("_", "<p>$18 – $55</p>"), in_two_sizes, [])
}

test "a range in a sentence is the coffee's only if that's about its price" {
  ours = each("Price range: _", "Kenya costs _ depending on size", "From _", "Sale price _")
  expect failures_for("<p>{ours.replace("_", "$18 - $50")}") == [range_differs("high")]
  expect failures_for("<p>250g $18<p>Shipping $5 - $10").is_empty()
}

test "a range is compared only with its own size and terms, in any layout" {
  feed = [
    "250g beans $18",
    "250g filter $20",
    "1kg beans $55",
    "1kg filter $57",
    "250g monthly beans $16",
    "250g monthly filter $17",
    "1kg monthly beans $50",
    "1kg monthly filter $52",
  ]
  arrangement = each(Arrangement.all)
  rows = [("250g", "", 18), ("250g", "monthly", 16), ("1kg", "", 55), ("1kg", "monthly", 50)].map(
    ((size, terms, amount)) => Row { size, terms, amount, showing: :priced }
  )
  body = write_page(arrangement, rows)
    .replace("$16", "$16 - $17")
    .replace("$55", "$55 - $57")
    .replace("$50", "$50 - $52")
  expect_failures(body.replace("$18", "$18 - $20"), feed, [])
  expect_failures(body.replace("$18", "$16 - $20"), feed, [range_differs("low")])
  expect_failures(body.replace("$18", "$18 - $57"), feed, [range_differs("high")])
}

test "ranges with their sizes after them keep those sizes" {
  feed = ["250g beans $18", "250g filter $20", "1kg $55"]
  body = each("<p>$18 - $20<p>250g<p>$55<p>1kg", "<div><p>$18 - $20<p>250g</div><p>1kg $55")
  expect_failures(body, feed, [])
}

test "a range's subscription wording stays with it" {
  feed = ["250g $18", "1kg $55", "250g monthly $16", "1kg monthly $50"]
  body = each(
    "<div><h3>Subscribe</h3><p>$16 - $50</p></div><p>250g $18",
    "<p>$18 - $55<h2>Subscribe</h2><p>$16 - $50",
    "<p>$16 - $50</p><label><input type=radio checked>Subscribe</label>",
  )
  expect_failures(body, feed, [])
}

test "a range doesn't hide what's sold out" {
  for body in [
    "<p>$18 - $55<p>1kg Sold out",
    "<div><p>$18 - $55</p><select><option>250g<option>1kg - Sold out</select></div>",
  ] {
    expect_failures(body, in_two_sizes, [differs("1 kg, one-time")])
  }

  feed = ["250g $18 in stock", "1kg beans $55 sold out", "1kg filter $57 in stock"]
  for body in [
    "<ul><li>250g $18<li>1kg $55 - $57 Sold out</ul>",
    "<h3>250g</h3><p>$18<h3>1kg</h3><p>$55 - $57<p>Sold out",
  ] {
    expect_failures(body, feed, [differs("1 kg, filter, one-time")])
  }

  for body in ["<p>$18 - $55 Sold out", "<p>$18 - $55<p>Sold out", "<p>Sold out<p>$18 - $55"] {
    expect_failures(body, in_two_sizes, ["this offer has no code, and no one bag size"])
  }
}

test "a page with just a range is sold out as one with no price is, unless it's by an idle badge" {
  menu = "<select><option>250g<option>1kg - Sold out</select>"
  feed = ["250g $18 in stock", "1kg $55 sold out"]
  notice = each("<p>Sold out</p>", "<p>Sold out until May</p>", "<p class=badge>Sold out</p>")
  expect_failures("<p>$18 - $55</p>{notice}{menu}", feed, [differs("250 g, one-time")])
  expect_failures("<p>$18 - $55</p>{notice}", feed, ["this offer has no code, and no one bag size"])
  expect_failures("<p>$18 - $55<p class=badge>Sold out</p><button>Add to cart</button>", feed, [])
}

test "a sold-out grind beside a range is for each size that the page names" {
  feed = ["250g beans $18 in stock", "1kg beans $55 in stock", "1kg filter $55 in stock"]
  body = "<p>$18 - $55</p><select><option>Whole bean<option>Filter - sold out</select>"
  sizes = "<select><option>Choose<option>250g<option>1kg</select>"
  expect_failures(body + sizes, feed, [differs("1 kg, filter, one-time")])
  expect_failures(body + sizes, feed[..2], [])
  expect_failures(body, feed, ["this offer has no code, and no one bag size"])
}

test "a unit price after a dash makes no range, and one after a range leaves it be" {
  expect_failures("<p>250g $18 - $72 / 1 kg", in_two_sizes, [])
  expect_failures("<p>250g $18 - $20 ($72 / 1 kg)", in_two_sizes, [range_differs("high")])
}

const range_listed = "this price range can't be compared with the feed"

test "a range in a panel or another coffee's card is left out" {
  card = each(
    "<div class=related><p>_</p></div>",
    "<section><h2>You may also like</h2><p>_</p></section>",
    "<div><a href=/peru>Peru</a><p>_</p></div>",
    "<div><a href=/peru>Peru</a><p><del>$20 - $50</del> _</p><p>Sold out</p></div>",
    "<div><a href=/peru><img src=peru.jpg></a><h3>Peru</h3><p>_</p></div>",
  ).replace("_", "$15 - $40")
  expect_failures("<p>$18 - $55</p>{card}", in_two_sizes, [])
  expect_failures(card, in_two_sizes, ["no visible price was found"])
}

test "a later range under another name is listed if it differs" {
  card = each("<div><h3>Peru</h3><p>$15 - $40</p></div>", "<p class=price>Peru $15 - $40</p>")
  first = each("<p>$18 - $55</p>", "<p>250g $18</p>")
  expect_failures(first + card, in_two_sizes, [range_listed])
  expect_failures("<div><h2>Single origin</h2><p>$18 - $50</p></div>{first}", in_two_sizes, [
    range_differs("high"),
  ])
}

test "an unexplained lower range may be the subscribers'" {
  feed = ["250g $18", "1kg $55", "250g monthly $16", "1kg monthly $50"]
  body = "<p>We also sell subscriptions here.<p>$18 - $55<p>_"
  expect_failures(body.replace("_", "$16 - $50"), feed, [])
  expect_failures(body.replace("_", "$16 - $49"), feed, [range_listed])
  expect_failures(body.replace("_", "$18 - $50"), feed, [range_differs("high")])
}
