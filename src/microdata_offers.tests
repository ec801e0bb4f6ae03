import ./document { Document }
import ./panels { without_panels }
import ./samples { kenya, meta, microdata_item, offer_at, summary }

fn listings_in(source: Str) -> List<Listing> {
  microdata_listings(without_panels(Document.from_html(source)))
}

fn offers_in(source: Str) -> List<Text> { listings_in(source).map(summary) }

test "a group's variants each have their own offers" {
  weight =
    microdata_item("weight", "QuantitativeValue", [meta("value", "1"), meta("unitCode", "KGM")])
  grind = microdata_item("additionalProperty", "PropertyValue", [
    meta("name", "Grind"),
    meta("value", "Drip"),
  ])
  sold_out = meta("availability", "https://schema.org/SoldOut")
  small = [meta("name", "Kenya 250g"), meta("sku", "k1"), offer_at("18", [sold_out])]
  large = [weight, offer_at("60", [meta("priceCurrency", "usd")])]
  variants =
    microdata_item("hasVariant", "Product", small) + microdata_item("hasVariant", "Product", large)
  expect offers_in(microdata_item("", "ProductGroup", ["<h1>Kenya</h1>", grind, variants]))
    == ["250 g, filter, one-time: 18.00 out of stock K1", "1 kg, filter, one-time: 60.00 USD"]
}

test "an aggregate stands for the offers in it, which don't share the product's code" {
  parts = [meta("lowPrice", "1"), offer_at("18", [meta("name", "Espresso / 250g")]), offer_at("60")]
  expect offers_in(kenya([meta("sku", "K1"), microdata_item("offers", "AggregateOffer", parts)]))
    == ["250 g, espresso, one-time: 18.00", "no size, one-time: 60.00"]
}

test "an offer's category or its aggregate can make it a subscription" {
  offers = each(
    offer_at("16", [meta("category", "Subscription")]),
    microdata_item("offers", "AggregateOffer", [meta("name", "Subscriptions"), offer_at("16")]),
  )
  expect offers_in(kenya([offers])) == ["no size, subscription: 16.00"]
}

fn specification(price: Str, details: Str) -> Text {
  microdata_item("priceSpecification", "UnitPriceSpecification", [meta("price", price), details])
}

test "a recurring price is a subscription beside the offer's own price" {
  period = each(
    meta("billingDuration", "P2W"),
    meta("billingDuration", "2") + meta("unitCode", "WEE"),
    microdata_item("referenceQuantity", "QuantitativeValue", [
      meta("value", "14"),
      meta("unitCode", "DAY"),
    ]),
    meta("name", "Every 2 weeks"),
  )
  expect offers_in(kenya([meta("sku", "K1"), offer_at("18", [specification("16", period)])]))
    == ["no size, one-time: 18.00 K1", "no size, subscription every 2 weeks: 16.00 K1"]
  expect offers_in(kenya([offer_at("16", [specification("16", period)])]))
    == ["no size, subscription every 2 weeks: 16.00"]
}

test "former prices and unit prices aren't offers" {
  details =
    each(meta("priceType", "https://schema.org/ListPrice"), meta("referenceQuantity", "1 kg"))
  expect offers_in(kenya([offer_at("18", [specification("72", details)])]))
    == ["no size, one-time: 18.00"]
}

test "an offer in a panel isn't the product's, even by nesting or itemref" {
  panel = "<div class=related><div id=peru>{offer_at("7")}</div></div>"
  source = kenya([offer_at("18"), panel]).replace_first("itemscope", "itemscope itemref=peru")
  expect offers_in(source) == ["no size, one-time: 18.00"]
}

test "fields that make no sense are named" {
  source = kenya([offer_at("ask us", [meta("availability", "Plenty")])])
  expect listings_in(source)[0].unreadable() == ["price", "availability"]
}

test "a weight's unit is given by its code" {
  (code, unit) = each(("GRM", "g"), ("KGM", "kg"), ("ONZ", "oz"), ("LBR", "lb"))
  weight =
    microdata_item("weight", "QuantitativeValue", [meta("value", "2"), meta("unitCode", code)])
  expect offers_in(kenya([offer_at("18", [weight])])) == ["2 {unit}, one-time: 18.00"]
}

test "a billing period's unit is given by its code or its letter" {
  (code, letter, interval) = each(
    ("DAY", "D", "3 days"),
    ("WEE", "W", "3 weeks"),
    ("MON", "M", "3 months"),
    ("ANN", "Y", "36 months"),
  )
  period = each(
    meta("billingDuration", "3") + meta("unitCode", code),
    meta("billingDuration", "P3{letter}"),
  )
  expect offers_in(kenya([offer_at("16", [specification("16", period)])]))
    == ["no size, subscription every {interval}: 16.00"]
}

test "a billing period that makes no sense is still a subscription's" {
  period = meta("billingDuration", each("P1H", "often"))
  expect offers_in(kenya([offer_at("16", [specification("16", period)])]))
    == ["no size, subscription: 16.00"]
}

test "an offer takes its size and terms from its item or its details, before its product's" {
  details = [("Bag size", "1kg"), ("Subscription", "No")].map(((name, value)) => {
    microdata_item("additionalProperty", "PropertyValue", [
      meta("name", name),
      meta("value", value),
    ])
  })

  own = each(microdata_item("itemOffered", "Thing", details), details.join(""))
  product = [meta("size", "250g monthly"), offer_at("55", [own])]
  expect offers_in(kenya(product)) == ["1 kg, one-time: 55.00"]
}

test "each of schema.org's availabilities" {
  (names, label) = each(
    ("InStock LimitedAvailability OnlineOnly MadeToOrder", "in stock"),
    ("OutOfStock SoldOut Discontinued InStoreOnly Reserved", "out of stock"),
    ("PreOrder PreSale", "preorder"),
    ("BackOrder", "backorder"),
  )
  for name in names.words() {
    expect offers_in(kenya([offer_at("18", [meta("availability", "http://schema.org/{name}")])]))
      == ["no size, one-time: 18.00 {label}"]
  }
}

test "an offer's description can say how often, unless it's a sentence" {
  for (description, terms) in [
    ("Monthly subscription", "subscription every month"),
    ("Our subscribers love it", "one-time"),
  ] {
    expect offers_in(kenya([offer_at("16", [meta("description", description)])]))
      == ["no size, {terms}: 16.00"]
  }
}

test "an offer may be around its product" {
  product = microdata_item("itemOffered", "Product", [meta("name", "Kenya 250g")])
  expect offers_in("<h1>Kenya</h1>" + microdata_item("", "Offer", [meta("price", "11"), product]))
    == ["250 g, one-time: 11.00"]
}

test "each way of nesting an offer gives all of its values, and only to its own coffee" {
  (price, currency) = (meta("price", "11"), meta("priceCurrency", "EUR"))
  stock = meta("availability", "SoldOut")
  all = price + currency + stock
  range = meta("lowPrice", "11") + meta("highPrice", "11.00")
  around = microdata_item("", "Offer", [
    all,
    microdata_item("itemOffered", "Product", [meta("name", "Kenya")]),
  ])
  for nesting in [
    microdata_item("offers", "Offer", [all]),
    microdata_item("offers", "Offer", [all, all]),
    microdata_item("offers", "Offer", [
      all,
      microdata_item("itemOffered", "Product", [meta("name", "Kenya")]),
    ]),
    microdata_item("offers", "AggregateOffer", [all]),
    microdata_item("offers", "AggregateOffer", [range, currency, stock]),
    microdata_item("offers", "AggregateOffer", [currency, stock, offer_at("11")]),
    around,
    around + around.replace("Kenya", "Peru"),
  ] {
    expect (nesting, offers_in(kenya([nesting])))
      == (nesting, ["no size, one-time: 11.00 EUR out of stock"])
  }

  twice = listings_in(kenya([offer_at("18", [meta("availability", "InStock"), all])]))
  expect twice[0].unreadable() == ["price", "availability"]
}

test "a sale price replaces a regular one from beside it, if that has the same terms" {
  (regular, sale) = (meta("priceType", "RegularPrice"), meta("priceType", "SalePrice"))
  monthly = meta("billingDuration", "P1M")
  prices = [
    specification("20", regular),
    specification("18", sale),
    specification("16", regular + monthly),
  ]
  expect offers_in(kenya([microdata_item("offers", "Offer", prices)]))
    == ["no size, one-time: 18.00", "no size, subscription every month: 16.00"]
}

test "a count in an offer's name is of the bags that its size or weight gives" {
  weight = meta(each("size", "weight"), "250g")
  expect offers_in(kenya([offer_at("96", [meta("name", "6-pack"), weight])]))
    == ["6 x 250 g, one-time: 96.00"]
}
