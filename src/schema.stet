// What schema.org's products and offers mean, whichever syntax they're written in.
import ./description { Description, counts_in, describe, describe_detail, describe_title }
import ./offer { Availability, Price, normalize_code }
import ./variant { Interval, Terms }
import ./vocabulary { interval_of, parse_price }

// Items and the values of their properties, each known by an index. A value may be another item.
pub trait Items {
  values_of(self, item: Int, property: Str) -> List<Int>
  text_of(self, value: Int) -> Text
  is_item(self, value: Int) -> Bool
  is_a(self, item: Int, kind: Str) -> Bool
}

// Returns a property's first value. A missing one reads as empty.
pub fn Items.text(self, item: Int, property: Str) -> Text {
  if @values_of(item, property).first() is some(value) { @text_of(value) } else { "" }
}

pub fn last_segment(address: Str) -> Str { address.cut_last('/').1 else address }

pub fn describe_product(
  items: any Items,
  product: Int,
  groups: [Int],
  offer_count: Int,
  coffee: [Text],
) -> Description {
  var description = describe_item(items, product, coffee)
  for group in groups {
    description.inherit(Description { ..describe_item(items, group, coffee), codes: [] })
  }

  // A product with several offers and no size has the code of its first variant, or of none.
  if offer_count > 1 and description.bags.is_empty() { description.codes = [] }

  description
}

// `aggregate` is the AggregateOffer that the offer is in, and `offered` is its itemOffered.
pub data OfferItem { at: Int, aggregate: Int?, offered: List<Int> }

pub fn describe_offer(items: any Items, offer: OfferItem, coffee: [Text]) -> Description {
  var description = describe_item(items, offer.at, coffee)
  for offered in offer.offered { description.inherit(describe_item(items, offered, coffee)) }

  description.inherit(Description { terms: describe(items.text(offer.at, "category")).terms })
  summary = describe(items.text(offer.at, "description"))
  if summary.is_label() { description.inherit(Description { terms: summary.terms }) }
  if offer.aggregate is some(aggregate) {
    description.inherit(Description { ..describe_item(items, aggregate, coffee), codes: [] })
  }

  description
}

fn describe_item(items: any Items, item: Int, coffee: [Text]) -> Description {
  // A name may be a full title, as in "Espresso 250g", or just a variant, as in "Espresso / 250g".
  name = items.text(item, "name")
  as_title = describe_title(name)
  var found = if as_title.name == coffee { as_title } else { describe(name) }

  size = measure(items, item, "size")
  found.add(describe(size))
  for detail in items.values_of(item, "additionalProperty") {
    found.add(describe_detail(items.text(detail, "name"), quantity(items, detail)))
  }

  for property in ["sku", "mpn", "productID", "gtin", "gtin8", "gtin12", "gtin13", "gtin14"] {
    code = items.text(item, property)
    if not code.is_empty() { found.codes.push_unique(normalize_code(code)) }
  }

  // This is a last resort, since it may count the packaging.
  found.inherit(describe(measure(items, item, "weight")))
  found.count_bags(counts_in(name) + counts_in(size))
  found
}

fn measure(items: any Items, item: Int, property: Str) -> Text {
  if items.values_of(item, property).first() is some(value) { quantity(items, value) } else { "" }
}

// Writes a QuantitativeValue as a shop would, as in "250 g". Any other value is left as it is.
fn quantity(items: any Items, value: Int) -> Text {
  if not items.is_item(value) { return items.text_of(value) }

  "{items.text(value, "value")} {unit_of(items, value)}".trim()
}

// The codes are UN/CEFACT's.
fn unit_of(items: any Items, item: Int) -> Text {
  match items.text(item, "unitCode")[..] {
    "GRM" => "g"
    "KGM" => "kg"
    "ONZ" => "oz"
    "LBR" => "lb"
    "DAY" => "day"
    "WEE" => "week"
    "MON" => "month"
    "ANN" => "year"
    else => items.text(item, "unitText").lower_ascii()
  }
}

pub data ItemPrice {
  item: Int,  // The offer or the specification that should hold the price.
  description: Description,
  unreadable: List<Text>,  // The properties that made no sense.
}

// Describes each price of an offer, since one may be for a subscription and another not.
pub fn describe_prices(
  items: any Items,
  offer: OfferItem,
  about_offer: Description,
) -> List<ItemPrice> {
  // No offer passes in silence for want of a price.
  claim not result.is_empty()
  claim every price in result {
    price.description.prices.size == 1 or not price.unreadable.is_empty()
  }

  stock = stock_of(items, offer)
  var prices = List<ItemPrice>()
  for priced in priced_items(items, offer) {
    var description = Description { ..about_offer, prices: [], stock: :unstated }
    var unreadable = List<Text>()
    if priced != offer.at {
      description.terms = terms_of(items, priced)
      description.inherit(Description { terms: copy about_offer.terms })
    }

    if price_of(items, priced, offer) is some(price) {
      description.prices.push(price)
    } else {
      unreadable.push("price")
    }

    if stock is [some(known)] {
      description.stock = :known(known)
    } else if not stock.is_empty() {
      unreadable.push("availability")
    }

    prices.push(ItemPrice { item: priced, description, unreadable })
  }

  prices
}

// Returns each different value, or none for one that makes no sense. An aggregate is in stock if
// any of its offers is, so it only speaks for them if it's sold out.
fn stock_of(items: any Items, offer: OfferItem) -> List<Availability?> {
  var stated = List<Availability?>()
  for at in items.values_of(offer.at, "availability") {
    stated.push_unique(read_stock(items.text_of(at)))
  }

  aggregate = offer.aggregate else return stated
  is_sold_out = read_stock(items.text(aggregate, "availability")) == :out_of_stock
  if stated.is_empty() and is_sold_out { [:out_of_stock] } else { stated }
}

fn read_stock(value: Str) -> Availability? { availability_named(last_segment(value).lower_ascii()) }

// An offer's own price is left out if a specification repeats it, and so says more about it.
fn priced_items(items: any Items, offer: OfferItem) -> List<Int> {
  charged = items.values_of(offer.at, "priceSpecification").filter(at => is_charged(items, at))
  specifications = charged.filter(at => not charged.any(sale => is_sale_of(items, sale, at)))
  own = price_of(items, offer.at, offer)
  is_specified = specifications.any(at => {
    items.text(offer.at, "price").is_empty() or price_of(items, at, offer)?.amount == own?.amount
  })

  if is_specified { specifications } else { specifications + [offer.at] }
}

fn is_sale_of(items: any Items, sale: Int, regular: Int) -> Bool {
  last_segment(items.text(sale, "priceType")) == "SalePrice"
    and last_segment(items.text(regular, "priceType")) == "RegularPrice"
    and terms_of(items, sale) == terms_of(items, regular)
}

// A specification may instead be a former price, a delivery charge or a price per kilogram.
fn is_charged(items: any Items, specification: Int) -> Bool {
  last_segment(items.text(specification, "priceType")) is "" | "SalePrice" | "RegularPrice"
    and not items.is_a(specification, "DeliveryChargeSpecification")
    and describe(measure(items, specification, "referenceQuantity")).bags.is_empty()
}

pub fn has_one_price(items: any Items, aggregate: Int) -> Bool {
  price_of(items, aggregate, OfferItem { at: aggregate, aggregate, offered: [] }) is not none
}

fn price_of(items: any Items, priced: Int, offer: OfferItem) -> Price? {
  var values = items.values_of(priced, "price").map(at => items.text_of(at))
  if values.is_empty() {
    values = [items.text(priced, "lowPrice"), items.text(priced, "highPrice")]
  }

  price = try parse_price(values[0])
  if not values.all(value => parse_price(value) is some(other) and other.agrees_with(price)) {
    return none
  }

  outermost = offer.aggregate else offer.at
  currencies = [priced, offer.at, outermost].flat_map(at => items.values_of(at, "priceCurrency"))
  Price { ..price, currency: items.text_of(currencies.first() else return price).upper_ascii() }
}

fn terms_of(items: any Items, specification: Int) -> List<Terms> {
  var terms = describe(items.text(specification, "name")).terms
  duration = measure(items, specification, "billingDuration")
  component = items.text(specification, "priceComponentType")
  if not duration.is_empty() or last_segment(component) == "Subscription" {
    terms.push_unique(:subscription(none))
  }

  unit = unit_of(items, specification)
  periods = ["{duration} {unit}", measure(items, specification, "referenceQuantity"), "1 {unit}"]
  if periods.filter_map(period => parse_period(period)).first() is some(interval) {
    terms.push_unique(:subscription(interval))
  }

  terms
}

// Reads "2 week", or ISO 8601's P2W, from the start of a text.
fn parse_period(text: Str) -> Interval? {
  words = text.words().list()
  first = try words.first()
  code = first.strip_prefix("P") else return interval_of(first, try words.get(1))
  for (letter, unit) in [("D", "day"), ("W", "week"), ("M", "month"), ("Y", "year")] {
    if code.strip_suffix(letter) is some(count) { return interval_of(count, unit) }
  }

  none
}

table availability_named(name: Str) -> Availability? {
  "instock" or "limitedavailability" or "onlineonly" or "madetoorder" => :in_stock
  "outofstock" or "soldout" or "discontinued" or "instoreonly" or "reserved" => :out_of_stock
  "preorder" or "presale" => :preorder
  "backorder"             => :backorder
  else                    => none
}
