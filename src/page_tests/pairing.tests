// How a page's sources identify one another's offers.
import ../samples { kenya, meta, offer_at, product, script }
import ./helpers { findings, kenya_script, no_size, read_page, unclear }

test "microdata inside a row takes that row's size and terms" {
  expect findings(kenya(["<h2>Subscribe</h2><ul><li>250g $16{offer_at("15")}</ul>"]))
    == ["250 g, subscription: $16.00", "microdata 250 g, subscription: 15.00"]
}

test "a lone price takes its identity from the microdata" {
  expect findings(kenya(["<p>$18</p>", meta("sku", "K1"), offer_at("17")]))
    == ["no size, one-time: $18.00 K1", "microdata no size, one-time: 17.00 K1"]
}

test "neither source takes the other's stock" {
  page = read_page(kenya(["<ul><li>250g $18 sold out{offer_at("18")}</ul>"]))
  expect page.offers.map(offer => offer.availability) == [:out_of_stock, none]
}

test "microdata is paired with the sold-out row that it's in, or else with the lone price" {
  (small, large) = ("250 g, one-time: $18.00", "1 kg, one-time: out of stock")
  expect findings(kenya(["<ul><li>250g $18<li>1kg sold out{offer_at("55")}</ul>"]))
    == [small, large, "microdata 1 kg, one-time: 55.00"]
  menu = "<select><option>250g<option>1kg sold out</select>"
  expect findings(kenya([
    "<p>$18</p>",
    each(menu + offer_at("18"), "<div>{menu}{offer_at("18")}</div>"),
  ])) == [small, large, "microdata 250 g, one-time: 18.00"]
}

test "a range isn't paired with an offer, but leaves its size to the microdata beside it" {
  expect findings(kenya(["<p>$18 - $55<p>250g $18</p>", offer_at("18")])) == [
    "250 g, one-time: $18.00",
    "microdata 250 g, one-time: 18.00",
    "no size, one-time: $18.00 to $55.00",
  ]
  expect findings(kenya(["<ul><li>250g $18 - $20{offer_at("18")}<li>1kg $55</ul>"])) == [
    "1 kg, one-time: $55.00",
    "microdata 250 g, one-time: 18.00",
    "250 g, one-time: $18.00 to $20.00, surely that size",
  ]
}

test "a lone price, its microdata and its JSON-LD take their identity from any one of them" {
  (name, offer) = each(("250g", "250 g, one-time: _"), ("SKU: K1", "no size, one-time: _ K1"))
  var names = ["", "", ""]
  names[each(0..3)] = name
  found = findings(kenya([
    "<p>{names[0]} $18</p>",
    offer_at("17", [meta("name", names[1])]),
    kenya_script("\{'name': '{names[2]}', 'price': 16}"),
  ]))

  (shown, in_json_ld) = (offer.replace("_", "$18.00"), "JSON-LD " + offer.replace("_", "16.00"))

  // Microdata takes a size from the page, but never a code.
  if name == "250g" or names[1] == name {
    expect found == [shown, "microdata " + offer.replace("_", "17.00"), in_json_ld]
  } else {
    expect found == [shown, in_json_ld, no_size]
  }
}

test "a lone offer in JSON-LD is paired only with a lone price that may be the same" {
  bare = kenya_script(`{'price': 18}`)
  menu = "<select><option>250g<option>1kg sold out</select>"
  expect findings(kenya(["<p>$18</p>", menu, bare])).last() == "JSON-LD 250 g, one-time: 18.00"
  expect findings(kenya(["<p>250g $18<p>1kg $55</p>", bare])).last() == no_size
  expect findings(kenya(["<p>250g subscription $16</p>", bare])).last() == unclear
  expect findings(kenya(["<p>250g $18</p>", kenya_script(`{'name': '1kg', 'price': 55}`)]))
    == ["250 g, one-time: $18.00", "JSON-LD 1 kg, one-time: 55.00"]
}

test "an offer's url doesn't take the place of its product's code" {
  json = product("Kenya", ["'sku': 'K1'", `'offers': {'url': '/kenya?variant=1', 'price': 55}`])
  expect findings(kenya(["<p>250g $18<p>1kg $55</p>", script(json)])).last()
    == "JSON-LD no size, one-time: 55.00 K1 kenya?variant=1"
}
