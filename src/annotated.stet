// Finds the offers in a page's microdata, by following schema.org's nesting: a ProductGroup has
// Products, which have Offers or AggregateOffers of them, which have price specifications.
import ./description { Description, Listing, describe, describe_detail, describe_title }
import ./document { Node }
import ./microdata { Microdata, has_type, is_product, last_segment, offer_around }
import ./offer { Availability, Price, normalize_code }
import ./panels { MainContent, may_be_offer }
import ./variant { Interval, Terms }
import ./vocabulary { interval_of, parse_price }

pub fn annotated_listings(content: MainContent) -> List<Listing> {
  claim every listing in result { content.html.still_has(listing.at) }

  items = Microdata(content.html)
  var listings = List<Listing>()
  for product in content.html.find_all(is_product) {
    var about_product = describe_item(items, product, content.name)
    if group_of(items, product) is some(group) {
      about_product.inherit(Description { ..describe_item(items, group, content.name), codes: [] })
    }

    // A product with several offers and no size has the code of its first variant, or of none.
    offers = offers_of(items, product)
    if offers.size > 1 and about_product.bags.is_empty() { about_product.codes = [] }

    for offer in offers {
      var description = describe_item(items, offer, content.name)
      for offered in items.property(offer, "itemOffered") {
        description.inherit(describe_item(items, offered, content.name))
      }

      description.inherit(Description { terms: describe(items.text(offer, "category")).terms })
      summary = describe(items.text(offer, "description"))
      if summary.is_label() { description.inherit(Description { terms: summary.terms }) }
      if content.html.closest(offer, is_aggregate) is some(aggregate) {
        description.inherit(Description {
          ..describe_item(items, aggregate, content.name),
          codes: [],
        })
      }

      description.inherit_nearby(about_product)
      listings.append(list_prices(items, offer, description))
    }
  }

  listings.sorted_by(listing => listing.at)
}

fn group_of(items: Microdata, product: Int) -> Int? {
  items.property(product, "isVariantOf").first()
    else items.html.closest(items.html.nodes[product].parent, is_product)
}

// An AggregateOffer stands for the offers in it, or for itself if it has just one price.
fn offers_of(items: Microdata, product: Int) -> List<Int> {
  claim every offer in result {
    items.html.still_has(offer) and may_be_offer(items.html.nodes[offer])
  }

  var offers = items.property(product, "offers")
  if offer_around(items.html, product) is some(offer) { offers.push(offer) }

  offers.flat_map(offer => {
    if not is_aggregate(items.html.nodes[offer]) { return [offer] }

    inner = items.property(offer, "offers")
    if inner.is_empty() and price_of(items, offer, offer) is not none { [offer] } else { inner }
  })
}

fn is_aggregate(node: Node) -> Bool { has_type(node, "AggregateOffer") }

fn describe_item(items: Microdata, item: Int, coffee: [Text]) -> Description {
  // A name may be a full title, as in "Espresso 250g", or just a variant, as in "Espresso / 250g".
  name = items.text(item, "name")
  as_title = describe_title(name)
  var found = if as_title.name == coffee { as_title } else { describe(name) }

  found.add(describe(measure(items, item, "size")))
  for detail in items.property(item, "additionalProperty") {
    found.add(describe_detail(items.text(detail, "name"), quantity(items, detail)))
  }

  for property in ["sku", "mpn", "productID", "gtin", "gtin8", "gtin12", "gtin13", "gtin14"] {
    code = items.text(item, property)
    if not code.is_empty() { found.codes.push_unique(normalize_code(code)) }
  }

  // This is a last resort, since it may count the packaging.
  found.inherit(describe(measure(items, item, "weight")))
  found
}

fn measure(items: Microdata, item: Int, property: Str) -> Text {
  if items.property(item, property).first() is some(element) {
    quantity(items, element)
  } else {
    ""
  }
}

// Writes a QuantitativeValue as a shop would, as in "250 g". Any other value is left as it is.
fn quantity(items: Microdata, element: Int) -> Text {
  if not items.html.nodes[element].attributes.has("itemscope") { return items.value(element) }

  "{items.text(element, "value")} {unit_of(items, element)}".trim()
}

// The codes are UN/CEFACT's.
fn unit_of(items: Microdata, item: Int) -> Text {
  match items.text(item, "unitCode")[..] {
    "GRM" => "g"
    "KGM" => "kg"
    "ONZ" => "oz"
    "LBR" => "lb"
    "DAY" => "day"
    "WEE" => "week"
    "MON" => "month"
    "ANN" => "year"
    else => items.text(item, "unitText").lower_ascii()
  }
}

// Makes a listing for each price of an offer, since one may be for a subscription and another not.
fn list_prices(items: Microdata, offer: Int, about_offer: Description) -> List<Listing> {
  claim every listing in result { listing.at == offer or items.html.still_has(listing.at) }

  // No offer passes in silence for want of a price.
  claim not result.is_empty()
  claim every listing in result {
    listing.description.prices.size == 1 or not listing.unreadable.is_empty()
  }

  stock = stock_of(items, offer)
  var listings = List<Listing>()
  for priced in priced_items(items, offer) {
    var description = Description { ..about_offer, prices: [], availabilities: [] }
    var unreadable = List<Text>()
    if priced != offer {
      description.terms = terms_of(items, priced)
      description.inherit(Description { terms: copy about_offer.terms })
    }

    if price_of(items, priced, offer) is some(price) {
      description.prices.push(price)
    } else {
      unreadable.push("price")
    }

    if stock is [some(known)] {
      description.availabilities.push(known)
    } else if not stock.is_empty() {
      unreadable.push("availability")
    }

    at = items.property(priced, "price").first() else offer
    listings.push(Listing { at, description, unreadable })
  }

  listings
}

// Returns each different value, or none for one that makes no sense. An aggregate is in stock if
// any of its offers is, so it only speaks for them if it's sold out.
fn stock_of(items: Microdata, offer: Int) -> List<Availability?> {
  var stated = List<Availability?>()
  for at in items.property(offer, "availability") {
    stated.push_unique(read_stock(items.value(at)))
  }

  aggregate = items.html.closest(offer, is_aggregate) else return stated
  is_sold_out = read_stock(items.text(aggregate, "availability")) == :out_of_stock
  if stated.is_empty() and is_sold_out { [:out_of_stock] } else { stated }
}

fn read_stock(value: Str) -> Availability? { availability_named(last_segment(value).lower_ascii()) }

// An offer's own price is left out if a specification repeats it, and so says more about it.
fn priced_items(items: Microdata, offer: Int) -> List<Int> {
  charged = items.property(offer, "priceSpecification").filter(at => is_charged(items, at))
  specifications = charged.filter(at => not charged.any(sale => is_sale_of(items, sale, at)))
  own = price_of(items, offer, offer)
  is_specified = specifications.any(at => {
    items.text(offer, "price").is_empty() or price_of(items, at, offer)?.amount == own?.amount
  })

  if is_specified { specifications } else { specifications + [offer] }
}

fn is_sale_of(items: Microdata, sale: Int, regular: Int) -> Bool {
  last_segment(items.text(sale, "priceType")) == "SalePrice"
    and last_segment(items.text(regular, "priceType")) == "RegularPrice"
    and terms_of(items, sale) == terms_of(items, regular)
}

// A specification may instead be a former price, a delivery charge or a price per kilogram.
fn is_charged(items: Microdata, specification: Int) -> Bool {
  last_segment(items.text(specification, "priceType")) is "" | "SalePrice" | "RegularPrice"
    and not has_type(items.html.nodes[specification], "DeliveryChargeSpecification")
    and describe(measure(items, specification, "referenceQuantity")).bags.is_empty()
}

fn price_of(items: Microdata, priced: Int, offer: Int) -> Price? {
  var values = items.property(priced, "price").map(at => items.value(at))
  if values.is_empty() {
    values = [items.text(priced, "lowPrice"), items.text(priced, "highPrice")]
  }

  price = try parse_price(values[0])
  if not values.all(value => parse_price(value) is some(other) and other.agrees_with(price)) {
    return none
  }

  outermost = items.html.closest(offer, is_aggregate) else offer
  currencies = [priced, offer, outermost].flat_map(at => items.property(at, "priceCurrency"))
  Price { ..price, currency: items.value(currencies.first() else return price).upper_ascii() }
}

fn terms_of(items: Microdata, specification: Int) -> List<Terms> {
  var terms = describe(items.text(specification, "name")).terms
  duration = measure(items, specification, "billingDuration")
  component = items.text(specification, "priceComponentType")
  if not duration.is_empty() or last_segment(component) == "Subscription" {
    terms.push_unique(:subscription(none))
  }

  unit = unit_of(items, specification)
  periods = ["{duration} {unit}", measure(items, specification, "referenceQuantity"), "1 {unit}"]
  if periods.filter_map(period => parse_period(period)).first() is some(interval) {
    terms.push_unique(:subscription(interval))
  }

  terms
}

// Reads "2 week", or ISO 8601's P2W, from the start of a text.
fn parse_period(text: Str) -> Interval? {
  words = text.words().list()
  first = try words.first()
  code = first.strip_prefix("P") else return interval_of(first, try words.get(1))
  for (letter, unit) in [("D", "day"), ("W", "week"), ("M", "month"), ("Y", "year")] {
    if code.strip_suffix(letter) is some(count) { return interval_of(count, unit) }
  }

  none
}

table availability_named(name: Str) -> Availability? {
  "instock" or "limitedavailability" or "onlineonly" or "madetoorder" => :in_stock
  "outofstock" or "soldout" or "discontinued" or "instoreonly" or "reserved" => :out_of_stock
  "preorder" or "presale" => :preorder
  "backorder"             => :backorder
  else                    => none
}
