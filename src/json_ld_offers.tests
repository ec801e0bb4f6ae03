import ./microdata_offers { microdata_listings }
import ./panels { without_panels }
import ./samples { meta, microdata_item, object, product, reference, script, summary }

fn json_ld_in(objects: [Text]) -> JsonLdOffers {
  source = "<h1>Kenya</h1>{script("[{objects.join(",\n")}]")}"
  read_json_ld(without_panels(Document.from_html(source)), [])
}

fn offers_in(objects: [Text]) -> List<Text> { json_ld_in(objects).listings.map(summary) }

// A property, as it's written in each syntax.
data Both { microdata: Text, json: Text }

fn plain(name: Str, value: Str) -> Both {
  Both { microdata: meta(name, value), json: "'{name}': '{value}'" }
}

fn nested(name: Str, kind: Str, parts: [Both]) -> Both {
  Both {
    microdata: microdata_item(name, kind, parts.map(part => part.microdata)),
    json: "'{name}': {object(kind, parts.map(part => part.json))}",
  }
}

fn specification(price: Str, detail: Both) -> Both {
  nested("priceSpecification", "UnitPriceSpecification", [plain("price", price), detail])
}

const properties: List<Both> = [
  plain("price", "18"),
  plain("price", "18.00"),
  plain("price", "ask us"),
  plain("lowPrice", "18"),
  plain("highPrice", "18"),
  plain("priceCurrency", "usd"),
  plain("availability", "https://schema.org/InStock"),
  plain("availability", "SoldOut"),
  plain("availability", "Plenty"),
  plain("name", "Espresso / 250g"),
  plain("size", "1 kg"),
  plain("sku", "k1"),
  plain("gtin8", "12345678"),
  plain("category", "Subscription"),
  plain("description", "Every 2 weeks"),
  nested("weight", "QuantitativeValue", [plain("value", "12"), plain("unitCode", "ONZ")]),
  nested("additionalProperty", "PropertyValue", [plain("name", "Grind"), plain("value", "Drip")]),
  nested("itemOffered", "Thing", [plain("name", "Kenya 500g")]),
  specification("16", plain("billingDuration", "P1M")),
  specification("17", plain("priceType", "SalePrice")),
  specification("18", plain("priceType", "RegularPrice")),
  specification("72", plain("referenceQuantity", "1 kg")),
]

type Picks = List<u8> where it.size <= 5

fn pick(picks: Picks) -> List<Both> { picks.map(at => properties[Int(at) % properties.size]) }

test "offers read the same in JSON-LD as in microdata" (picks: [Picks; 5], is_aggregated: Bool) {
  var offers = picks[..2].map(own => nested("offers", "Offer", pick(own)))
  offers.truncate(each(0, 1, 2))
  if is_aggregated {
    offers = [nested("offers", "AggregateOffer", pick(picks[2]) + offers)]
  }

  parts = pick(picks[3]) + [nested("hasVariant", "Product", pick(picks[4]) + offers)]
  html = microdata_item(
    "",
    "Product",
    ["<h1 itemprop=name>Kenya</h1>"] + parts.map(part => part.microdata),
  )
  expected = microdata_listings(without_panels(Document.from_html(html)))
  found = json_ld_in([product("Kenya", parts.map(part => part.json))]).listings
  expect found.map(one => (summary(one), one.unreadable())).sorted()
    == expected.map(one => (summary(one), one.unreadable())).sorted()
}

test "a price that's a number is read exactly, or not at all" {
  for (number, price) in [
    ("1250", "1250.00"),
    ("19.99", "19.99"),
    ("1.250", "1.25"),
    ("1.85E1", "18.50"),
    ("9007199254740993.01", "9007199254740993.01"),
    ("17.999999999999999999", ""),
    ("18.001", ""),
    ("-18", ""),
    ("1e999999999999999999999", ""),
    ("true", ""),
    ("null", ""),
  ] {
    expect offers_in([product("Kenya", ["'offers': \{'price': {number}}"])])
      == ["no size, one-time: {price}"]
  }
}

test "an offer is at the object that holds its price, or else at its own" {
  offers =
    "'offers': [\n\{'priceSpecification':\n \{'price': 1}},\n  \{'priceSpecification':\n\{}}]"
  expect json_ld_in([product("Kenya", [offers])]).listings.map(listing => listing.origin) == [
    :json_ld([], Position { line: 3, column: 2 }),
    :json_ld(["price"], Position { line: 4, column: 3 }),
  ]
}

test "an offer that's reached twice counts once, with all that's said of it" {
  offers = "'offers': [{reference("o")}, {reference("o")}]"
  aggregate = object("AggregateOffer", ["'priceCurrency': 'EUR'", offers])
  variant = product("250g", ["'sku': 'K1'", offers])
  group = product("Kenya", ["'sku': 'K'", "'offers': {aggregate}", "'hasVariant': {variant}"])
  expect offers_in([group, `{'@id': 'o', 'price': 18}`]) == ["250 g, one-time: 18.00 EUR K1"]
}

test "a reference back to the product or the aggregate gives no offer and no code" {
  offers = "'offers': [{["kenya", "all", "a", "b", "nowhere"].map(id => reference(id)).join(", ")}]"
  expect offers_in([
    product("Kenya", ["'@id': 'kenya'", "'sku': 'K1'", offers]),
    object("AggregateOffer", ["'@id': 'all'", offers]),
    `{'@id': 'a', 'price': 18, 'itemOffered': {'@id': 'kenya'}}`,
    `{'@id': 'b', 'price': 55, 'itemOffered': {'@id': 'kenya'}}`,
  ]) == ["no size, one-time: 18.00", "no size, one-time: 55.00"]
}

test "a grind may run on from the coffee's name" {
  expect offers_in([product("Kenya Espresso 250g", [`'offers': {'price': 18}`])])
    == ["250 g, espresso, one-time: 18.00"]
}

test "an offer that's both the coffee's and a related product's is in doubt" {
  offers = each(reference("o"), `{'price': 7, 'itemOffered': {'@id': 'peru'}}`)
  peru = product("Peru", ["'@id': 'peru'", `'offers': {'@id': 'o', 'price': 7}`])
  found = json_ld_in([product("Kenya", ["'isRelatedTo': {peru}", "'offers': {offers}"])])
  expect found.listings.is_empty() and found.doubtful.size == 1
}
