// Whether a price is one-time, a subscription's or in doubt.
import ../samples { kenya, meta, offer_at }
import ./helpers { findings, on_page, unclear }

test "a price that could be of either kind is reported and not compared" {
  bag = meta("name", "250g")
  expect findings(kenya([
    "<p>250g $18<p>250g subscription $16</p>",
    offer_at("18", [bag]),
    offer_at("16", [bag]),
  ]))
    == [
      "250 g, one-time: $18.00",
      "250 g, subscription: $16.00",
      "microdata 250 g, one-time: 18.00",
      unclear,
    ]
  expect findings(kenya(["<p>250g subscription $16</p>", offer_at("18")]))
    == ["250 g, subscription: $16.00", unclear]
  expect findings(kenya(["<p>250g $18, or $16 by subscription"]))
    == ["one line has several prices, and it's unclear which is which"]
}

test "an interval alone shows that a lower price may be the subscribers'" {
  offers = ["18", "16"].map(price => offer_at(price, [meta("sku", "K")]))
  expect findings(kenya(["<p>250g $18<p>250g monthly $16</p>", offers.join("")])).last() == unclear
}

test "another way to buy, offered after a price or a range, changes nothing that's read" {
  alternative = each(
    " — or subscribe and save 10%",
    " (OR: Subscribe & save $2)",
    " per bag, or subscribe monthly",
    ", or 10% off every 2 weeks",
    "</b> <i>or</i> <b>subscription",
    " or buy once",
  )
  price = each("$18", "18,00 €", "was $20 now $18", "$18 – $20")
  for layout in [
    "<p>250g _</p><p>1kg $55</p>",
    "<p>250g one-time _</p>",
    "<p>250g weekly _</p>",
    "<h2>Subscription</h2><ul><li>250g _<li>1kg $50</ul>",
    "<div><h3>250g</h3><p>_</p><p>Sold out</p></div><div><h3>1kg</h3><p>$55</p></div>",
    "<table><tr><th><th>Once<th>Monthly<tr><td>250g<td>_<td>$16</table>",
    "<p>_</p><select><option>250g<option>1kg</select>",
    "<select><option>250g _<option>1kg $55</select>",
  ] {
    (plain, body) = (layout.replace("_", price), layout.replace("_", price + alternative))
    expect (body, on_page(body)) == (body, on_page(plain))
  }
}

test "a second price after 'or subscribe' is never dropped, nor drops the first" {
  first = each("$18", "buy now $18", "Regular price $20 Sale price $18", "$18 – $20")
  second = each(", or subscribe for $16", " each or subscribe now $16", " or $16 monthly")
  expect on_page("<p>250g {first}{second}")
    == ["one line has several prices, and it's unclear which is which"]
}

test "an 'or' that offers no other way to buy leaves a price its terms" {
  for (body, found) in [
    ("<p>250g $16 weekly or monthly", "250 g, subscription: $16.00"),
    ("<p>250g $16 every 2 or 4 weeks", "250 g, subscription: $16.00"),
    ("<p>250g $16, filter or espresso, monthly", "250 g, subscription every month: $16.00"),
    ("<p>250g: or subscribe for $16", "250 g, subscription: $16.00"),
    ("<p>250g was $18, or subscribe for $16", "250 g, subscription: $16.00"),
    ("<h2>Pay $5 shipping, or subscribe</h2><p>250g $16", "250 g, subscription: $16.00"),
    ("<p>250g, buy once or subscribe: $16", "{unclear}"),
  ] {
    expect (body, on_page(body)) == (body, [found])
  }
}

test "'or subscribe' still shows that its line is an offer, and that there are subscriptions" {
  expect on_page("<h2>250g</h2><ul><li>$18 or subscribe and get a mug</ul>")
    == ["250 g, one-time: $18.00"]
  expect on_page("<p>250g $18 or 10% off monthly<p>250g $16")
    == ["250 g, one-time: $18.00", unclear]
  expect on_page("<label><input type=checkbox>250g $18 or subscribe</label><select><option>Weekly")
    == ["250 g, one-time: $18.00"]
}

test "a price or a range before 'or subscribe' isn't put in doubt by what follows it" {
  price = each("$18", "$18 – $20")
  rest = each(
    "<button>Subscribe</button>",
    "<select><option>Every 2 weeks<option>Monthly</select>",
    "<p>250g $19 – $21<p>250g $22",
  )
  expect on_page("<p>250g {price} or subscribe and save 10%</p>{rest}")
    == on_page("<p>250g {price} one-time</p>{rest}")
}

test "a sold-out subscription after 'or' is listed, and doesn't make the price sold out" {
  wording =
    each("subscribe (sold out)", "monthly: sold out", "subscribe. Subscriptions are sold out")
  expect on_page("<p>1kg $55 or {wording}")
    == ["1 kg, one-time: $55.00", "the wording about stock contradicts itself"]
  expect on_page(
    each("<p>1kg $55 or subscribe and save 10% - Sold out", "<p>Sold out: 1kg $55 or subscribe")
  ) == ["1 kg, one-time: $55.00 out of stock"]
}
