// What menus and radio buttons say of the prices near them.
import ./helpers { no_size, on_page, read_page, unclear }

table Choice        | markup: Str                                  | is_selected: Bool | can_be_picked: Bool {
  plain             | "<option>SIZE"                               | false             | true
  selected          | "<option selected>SIZE"                      | true              | true
  disabled          | "<option disabled>SIZE"                      | false             | false
  sold_out          | "<option disabled>SIZE - Sold out"           | false             | false
  stuck             | "<option selected disabled>SIZE - Sold out"  | true              | false
  in_disabled_group | "<optgroup disabled><option>SIZE</optgroup>" | false             | false
}

const choice_layouts: [Str] = [
  "<label>INPUT NAME PRICE</label>",
  "<label>INPUT<div>NAME</div><div>PRICE</div></label>",
  "<label>INPUT NAME</label><p>PRICE</p>",
  "<div>INPUT<label for=ID>NAME</label><b>PRICE</b></div>",
  "<li><div><label>INPUT NAME</label></div><p>PRICE</li>",
  "<tr><td><label>INPUT NAME</label><td>PRICE",
]

// Returns the priced offers without their stock, and then the problems.
fn prices_on(body: Str) -> List<Text> {
  found = on_page(body).filter(line => line.contains("$") or not line.ends_with("stock"))
  found.map(line => copy line.trim_suffix(" out of stock"))
}

fn around_lone_price(menu: Str) -> List<Text> {
  ["<p>$55</p>{menu}", "{menu}<p>$55</p>", "<div><p>$55</p>{menu}</div>"]
}

test "a lone price is for the size that a browser shows as chosen, or else isn't compared" {
  sizes = ["250 g", "500 g", "1 kg"]
  choices = [each(Choice.all), each(Choice.all), each(Choice.all)]
  var options = "", selected = List<Str>(), default = List<Str>()
  for at, choice in choices {
    options.add(choice.markup.replace("SIZE", sizes[at]))
    if choice.is_selected { selected.push(sizes[at]) }
    if choice.can_be_picked and default.is_empty() { default.push(sizes[at]) }
  }

  for (kind, chosen) in [
    ("", if selected.is_empty() { default[..] } else { selected.last_items(1) }),
    ("size=3", selected.last_items(1)),
    ("multiple", selected[..]),
  ] {
    expected = if chosen is [size] { "{size}, one-time: $55.00" } else { "{no_size}" }
    for body in around_lone_price("<select {kind}>{options}</select>") {
      expect (body, prices_on(body)) == (body, [expected])
    }
  }
}

test "a lone price doesn't take the terms of an option that can't be chosen" {
  for body in around_lone_price(
    "<p>1kg</p><select><option disabled>One-time<option>Monthly</select>"
  ) {
    expect prices_on(body) == ["1 kg, subscription every month: $55.00"]
  }
}

test "a lone price takes the label of the chosen option's group, and of no other" {
  (first, second, variant) = each(
    ("label=250g><option>Filter", "label=1kg><option>Filter", "250 g, filter, one-time"),
    ("label=250g><option>Filter", "label=1kg><option selected>Filter", "1 kg, filter, one-time"),
    ("label=250g disabled><option>Filter", "label=1kg><option>Filter", "1 kg, filter, one-time"),
    ("label=One-time><option>1kg", "label=Subscription><option>1kg", "1 kg, one-time"),
    (
      "label=One-time><option>1kg",
      "label=Weekly><option selected>1kg",
      "1 kg, subscription every week",
    ),
  )
  for body in around_lone_price("<select><optgroup {first}<optgroup {second}</select>") {
    expect (body, on_page(body)) == (body, ["{variant}: $55.00"])
  }
}

test "a chosen group that only says to subscribe leaves the price before it unclear" {
  menu = "<select><optgroup label=Once><option>1kg<optgroup label=Subscribe><option selected>1kg"
  expect on_page("<p>$55</p>{menu}") == [unclear]
}

test "a sold-out option has its group's size, and an option has its group's stock" {
  group = each("label=250g><option>Filter - sold out", "label='Sold out'><option>250g filter")
  for body in around_lone_price("<select><option>1kg filter<optgroup {group}</select>") {
    expect (body, on_page(body).sorted())
      == (body, ["1 kg, filter, one-time: $55.00", "250 g, filter, one-time: out of stock"])
  }
}

test "a lone price isn't compared if a title or a label contradicts the chosen size" {
  heading = each("<h1>Kenya 12 oz</h1>", "<h1>Kenya</h1><p>Net weight 12 oz</p>")
  menu = "<select><option>340g<option selected>1kg</select>"
  above = read_page("{heading}<p>$55</p>{menu}")
  expect above.offers.is_empty() and above.problems.map(problem => problem.message) == [no_size]

  // Here the chosen size is the nearer.
  below = read_page("{heading}<h2>Size</h2>{menu}<p>$55</p>")
  expect below.offers.map(offer => "{offer.variant}") == ["1 kg, one-time"]

  for body in around_lone_price("<select><option>340g<option>1kg</select>") {
    page = read_page(heading + body)
    expect page.offers.size == 1 and page.problems.is_empty()
  }
}

test "a price whose own line has a size keeps it, whatever is chosen" {
  expect on_page("<p>250g $18</p><select><option>250g<option selected>1kg</select>")
    == ["250 g, one-time: $18.00"]
}

test "the price beside an unchosen radio button is for that button's size" {
  body = """
    <div><input type=radio name=size id=a checked><label for=a>250g</label><b>$18</b></div>
    <div><input type=radio name=size id=b><label for=b>1kg</label><b>$55</b></div>
    """
  expect on_page(body) == ["250 g, one-time: $18.00", "1 kg, one-time: $55.00"]
}

test "choices that have their own prices are read the same whichever is chosen" {
  variants = [
    ("250g", "$18", "250 g, one-time: $18.00"),
    ("500g", "Sold out", "500 g, one-time: out of stock"),
    ("1kg", "$55", "1 kg, one-time: $55.00"),
    ("1kg subscription", "$50", "1 kg, subscription: $50.00"),
  ]
  (layout, chosen) = (each(choice_layouts), each(0..5))
  var rows = "", expected = List<Text>()
  for at, (name, price, offer) in variants {
    input = "<input type=radio name=variant id=ID {if at == chosen { "checked" } else { "" }}>"
    row = layout.replace("INPUT", input).replace("ID", "v{at}")
    rows.add(row.replace("NAME", name).replace("PRICE", price))
    expected.push(offer)
  }

  body = if layout.starts_with("<tr>") { "<table>{rows}</table>" } else { rows }
  expect on_page(body) == expected
}

test "choices that share a price give it just what's chosen" {
  radios = """
    <label><input type=radio name=_ checked>ON</label><label><input type=radio name=_>OFF</label>
    """
  sizes = radios.replace("_", "size").replace("ON", "250g").replace("OFF", "1kg")
  terms = radios.replace("_", "terms").replace("ON", "One-time").replace("OFF", "Subscribe")
  price = "<p>$18</p>"
  body = each("{price}{sizes}{terms}", "{sizes}{price}{terms}", "{sizes}{terms}{price}")
  expect on_page(body) == ["250 g, one-time: $18.00"]
  expect on_page("<div><p>250g $18</p>{terms}</div><div><p>1kg $55</p>{terms}</div>")
    == ["250 g, one-time: $18.00", "1 kg, one-time: $55.00"]
}
