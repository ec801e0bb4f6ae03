// Other coffees' cards are left out or listed, and the coffee's own are kept.
import ../samples { kenya, meta, offer_at }
import ./helpers { findings, on_page, read_page, rival, unclear }

const picture = "<a href=/products/peru><img src=peru.jpg></a>"

// Returns a card for 250 g in each layout, with `opening` as the first thing in it.
fn cards(opening: Str, heading: Str, price: Str) -> List<Text> {
  [
    "<div>{opening}<h3>{heading}</h3><p>250g<p>{price}</div>",
    "<ul><li>{opening}<p>{price}<h3>{heading}</h3><p>250g</ul>",
    "<article><div>{opening}</div><div><h2>{heading}</h2></div><div>250g {price}</div></article>",
    "<div><div>{opening}<h3>{heading}</h3></div><h4>250g</h4><b>{price}</b></div>",
    "<section><h2>Favourites</h2><div>{opening}<h3>{heading}</h3><p>250g {price}</div></section>",
  ]
}

test "another coffee's card never changes this coffee's offers" {
  own = each(
    "<p>250g $18</p>",
    "<section><h2>Bag sizes</h2><ul><li>250g $18<li>1kg $55</ul></section>",
    "<ul><li>250g $18<li>250g subscription $16</ul>",
  )
  heading = each("Peru Cajamarca", "Kenya Decaf", "House Espresso")
  price = each("$15", "$21")
  for card in cards(picture, heading, price) {
    expect on_page("{own}{card}") == on_page(own)
    expect on_page("{card}{own}") == on_page(own)
  }

  for card in cards("<img src=peru.jpg>", heading, price) {
    expect on_page("{own}{card}") == on_page(own) + [rival]
  }
}

test "another coffee's sold-out card never changes this coffee's offers" {
  own = each("<p>250g $18</p>", "<p>250g in stock</p><p>1kg $55</p>")
  for card in cards(picture, "Peru", "Sold out") + [
    "<ul><li><a href=/peru>Peru</a> 250g sold out</ul>",
    "<div>{picture}<h3>Peru</h3><p>Sold out</div>",
  ] {
    expect on_page("{own}{card}") == on_page(own)
    expect on_page("{card}{own}") == on_page(own)
  }

  for card in cards("", "Peru", "Sold out") + ["<ul><li>Peru 250g sold out</ul>"] {
    expect on_page("{own}{card}") == on_page(own) + [rival]
  }
}

test "a card may have several links, or another card in it" {
  opening = "<div>{picture}{each("", picture)}<h3>Peru</h3>"
  expect on_page("<p>250g $18</p>{opening}{each("", opening)}<p>1kg in stock")
    == ["250 g, one-time: $18.00"]
}

test "'or subscribe' doesn't make another coffee's card this one's" {
  card = "<div><a href=/peru>Peru</a><p>1kg now $40, or subscribe for $36</div>"
  expect on_page("<p>250g $18</p>{card}") == ["250 g, one-time: $18.00"]
}

test "a card that's headed by a variant or by this coffee is compared" {
  heading = each("250g", "Espresso", "One-time purchase", "Kenya", "Kenya espresso")
  for card in cards(each(picture, ""), heading, "$15") {
    found = on_page("<p>250g $18</p>{card}")
    expect found.size == 2 and found[1].ends_with("one-time: $15.00")
  }
}

test "a link to a picture or to this page doesn't make a card another coffee's" {
  address = each("big.jpg?v=2", "/products/kenya?variant=2", "#zoom", "javascript:zoom()")
  expect on_page("<div><a href='{address}'><img></a><h3>Gift tin</h3>1kg $55</div>")
    == ["1 kg, one-time: $55.00"]
}

test "a link to a sold-out size isn't another coffee's" {
  expect on_page("<p>250g $18</p><a href=/kenya?size=2><b>1kg</b><b>Sold out</b></a>")
    == ["250 g, one-time: $18.00", "1 kg, one-time: out of stock"]
}

test "a linked card with no price doesn't take its neighbor with it" {
  body = "<div><div>{picture}<h3>Peru</h3></div><div><h3>Kenya</h3>250g $18</div></div>"
  expect on_page(body) == ["250 g, one-time: $18.00"]
}

test "a card with no link is compared unless a plain price contradicts it" {
  peru = "<div><h3>Peru</h3><p>250g $15<p>1kg $45</div>"
  expect on_page("<p>250g $15</p>{peru}")
    == ["250 g, one-time: $15.00", "250 g, one-time: $15.00", "1 kg, one-time: $45.00"]
  expect on_page("{peru}<p>250g $18<p>1kg $55")
    == ["250 g, one-time: $18.00", "1 kg, one-time: $55.00", rival, rival]
}

test "a rival price under another name is reported and not compared" {
  expect findings(kenya(["<p>250g $18<h2>Try something new</h2><p>Peru 250g $7"]))
    == ["250 g, one-time: $18.00", "this price may be another product's"]
}

test "the page's own prices may be under any heading" {
  other = each("<div><h3>Peru</h3><p>250g $15</div>", "<p>Peru 250g $15")
  expect on_page("<section><h2>Treat yourself</h2><p>250g $18</section>{other}")
    == ["250 g, one-time: $18.00", rival]
}

test "a doubtful card still casts doubt on a lower price that may be the subscribers'" {
  expect on_page("<div><h3>Single tin</h3>250g $18</div><p>250g $16<p>Our subscribers love it")
    == [rival, unclear]
}

test "an amount that's struck out or unseen never changes whose card it is, wherever it is" {
  amount = each(
    "<del>$45</del>",
    "<s><b>$</b>45<sup>00</sup></s>",
    "<span class=price--compare-at>Was 45 USD</span>",
    "<span hidden>Sale price $45</span>",
    "<span class=sr-only>$45 – $50</span>",
    "<span style='display: none'>$45</span>",
  )
  for (layout, is_ours) in [
    ("<div>_<a href=/peru>_Peru_</a>_<p>1kg _ $40 _</p>_</div>", false),
    ("<div>_<div><a href=/peru>Peru</a>_</div><p>1kg $40 – $42_</p></div>", false),
    ("<div><h3><a href=/peru>Peru_</a></h3><p>500g _ $22<p>1kg $40</div>", false),
    ("<div>_<div>{picture}<h3>Peru_</h3>_</div><p>1kg $40</div>", false),
    (
      "<ul><li>_<a href=/peru>Peru _ 1kg $40</a><li><a href=/java>Java</a>_ 1kg sold out</ul>",
      false,
    ),
    ("<div>_<a href=/help>Size guide_</a><p>500g $32 _<p>1kg $55_</div>", true),
    ("<div>_<a href=/cart/add>1kg_</a> $55</div>", true),
    ("<div>{picture}<h3>Kenya_</h3><p>1kg _ $55</div>", true),
  ] {
    pieces = "<p>250g $18</p>{layout}".split('_').list()
    expected = on_page(pieces.join(" "))
    expect (layout, expected.size > 1) == (layout, is_ours)
    for at in 1..pieces.size {
      body = pieces[..at].join(" ") + amount + pieces[at..].join(" ")
      expect (body, on_page(body)) == (body, expected)
    }
  }
}

test "an amount in a script or an unseen sentence doesn't change whose card it is" {
  unseen =
    each(`<script>x.replace(/a/, "$1")</script>`, "<b class=hide>Original price was $45.</b>")
  expect on_page("<p>250g $18</p><div><a href=/peru>Peru</a><p>1kg $40</p>{unseen}</div>")
    == ["250 g, one-time: $18.00"]
  expect on_page("<p>250g $18</p><div><a href=/help>Restocks</a><p>Sold out</p>{unseen}</div>")
    == ["250 g, one-time: $18.00 out of stock"]
}

test "unseen words still say whose card it is, and which price is the old one" {
  card = each(
    "<a href=/peru><img><span class=sr-only>Peru, $40</span></a><p>1kg $40",
    "<a href=/peru>Peru</a><p>1kg <span class=sr-only>Was</span><s>$45</s> $40",
    "<a href=/peru>Peru</a><p>1kg $45 <span class=sr-only>Sale price</span> $40",
  )
  expect on_page("<p>250g $18</p><div>{card}</div>") == ["250 g, one-time: $18.00"]
}

test "a card that shows no price doesn't pass its stock or its microdata to this coffee" {
  opening = each("<a href=/peru>Peru</a>", "<div>{picture}<h3>Peru</h3></div>")
  offer = offer_at("40", [meta("name", "1kg")])
  card = each(
    "<div>_<p><del>$45</del> Sold out</div>",
    "<div>_<b hidden>$40</b>{offer}</div>",
    "<div hidden>_<p>1kg $40</p>{offer}</div>",
  ).replace("_", opening)
  page = read_page(kenya(["<p>250g $18</p>", card]))
  expect page.offers.map(found => "{found.variant}") == ["250 g, one-time"]
  expect page.offers[0].availability is none and page.problems.is_empty()
}
