// Reads a Google Shopping feed, in RSS or Atom.
import time
import ./address { link_code }
import ./description {
  Description, counts_in, describe, describe_detail, describe_title, name_without_count,
}
import ./document { Document, Node }
import ./markup { Malformed }
import ./offer { Availability, Location, Offer, Price, Problem, normalize_code }
import ./variant { Bag, Count }
import ./vocabulary { interval_of, parse_price }

pub data Item {
  id: Text,
  title: Text,
  name: List<Text>,                // The words of the title that name the coffee.
  name_without_count: List<Text>,  // The same, less any count such as "6-pack".
  link: Text,
  offer: Offer,
  problems: List<Problem> = [],
} where offer.source == :feed

// `now` decides which sales are running.
pub fn read(file: Str, source: [u8], now: Moment) -> List<Item> {
  items_in(file, Document.from_xml(source), now)
}

fn items_in(file: Str, xml: Document, now: Moment) -> List<Item> {
  // There's one item for each <item> or <entry>, in order.
  claim if succeeds {
    result.map(item => item.offer.location.position)
      == xml.nodes.filter(node => is_item(node)).map(node => node.position)
  }

  claim if succeeds { result.all(item => is_complete_or_listed(item)) }

  // A failed export never passes for a feed with nothing wrong in it.
  claim if succeeds { not result.is_empty() }

  if not xml.nodes.any(node => local_name(node.name) is "channel" | "feed") {
    fail Malformed { message: "this isn't an RSS or Atom feed" }
  }

  var items = List<Item>()
  for at, node in xml.nodes {
    if is_item(node) {
      items.push(read_item(Element { xml, at }, Location { file, position: node.position }, now))
    }
  }

  if items.is_empty() { fail Malformed { message: "the feed has no items" } }

  items
}

// An item with no price or no availability contradicts nothing, so it mustn't pass in silence.
spec fn is_complete_or_listed(item: Item) -> Bool {
  (item.offer.price is not none and item.offer.availability is not none)
    or not item.problems.is_empty()
}

fn is_item(node: Node) -> Bool { local_name(node.name) is "item" | "entry" }

fn local_name(name: Str) -> Str { name.cut('}').1 else name }

type Element { xml: read Document, at: Int }

fn Element.all(self, name: Str) -> List<Element> {
  @xml.children(@at)
    .filter(at => local_name(@xml.nodes[at].name) == name)
    .map(at => Element { xml: @xml, at })
}

// A missing field reads as empty.
fn Element.field(self, name: Str) -> Text {
  if @all(name).first() is some(child) { @xml.text_in(child.at) } else { "" }
}

type Unreadable { field: Text }

fn read_item(item: Element, location: Location, now: Moment) -> Item {
  claim result.offer.location == location and is_complete_or_listed(result)

  title = describe_title(item.field("title"))
  title_counts = counts_in(item.field("title"))
  var described = describe_variant(item, title)
  multipack = multipack_of(item)
  described.count_bags(counts_of(item, described.bags, title_counts, multipack))
  if multipack is none {
    for edit bag in described.bags { bag.is_doubtful = true }
  }

  var offer = described.offer(:feed, location), unreadable = List<Text>()
  offer.price = current_price(item, now) catch e {
    unreadable.push(e.field)
    none
  }

  offer.availability =
    availability_named(item.field("availability").lower_ascii().replace(" ", "_"))
  if offer.availability is none { unreadable.push("availability") }

  link = link_of(item)
  if link_code(link) is some(code) { offer.codes.push(code) }

  Item {
    id: item.field("id"),
    title: item.field("title"),
    name: title.name,
    name_without_count: if title_counts.is_empty() {
      title.name
    } else {
      name_without_count(item.field("title"))
    },
    link,
    offer,
    problems: unreadable.map(field => Problem {
      location,
      message: "{field} is missing or unreadable",
    }),
  }
}

// RSS has the address as the link's text, and Atom has it as an attribute.
fn link_of(item: Element) -> Text {
  for link in item.all("link") {
    node = item.xml.nodes[link.at]
    if node.attribute("rel") is "" | "alternate" {
      return node.attributes.get("href") else item.xml.text_in(link.at)
    }
  }

  ""
}

fn describe_variant(item: Element, title: Description) -> Description {
  var found = describe(item.field("size"))
  found.add(title)
  found.add(describe_detail("grind", item.field("grind")))
  for detail in item.all("product_detail") {
    found.add(describe_detail(detail.field("attribute_name"), detail.field("attribute_value")))
  }

  for cost in item.all("subscription_cost") {
    length = cost.field("period_length")
    interval = interval_of(if length.is_empty() { "1" } else { length }, cost.field("period"))
    found.terms.push_unique(:subscription(interval))
  }

  for field in item.all("id") + item.all("gtin") + item.all("mpn") {
    code = item.xml.text_in(field.at)
    if not code.is_empty() { found.codes.push_unique(normalize_code(code)) }
  }

  // These are a last resort, since they may count several bags or the packaging.
  found.inherit(describe(item.field("unit_pricing_measure")))
  found.inherit(describe(item.field("product_weight")))
  found
}

// Returns every count that an item states. One beside a weight is also for its other weights.
fn counts_of(item: Element, bags: [Bag], in_title: [Count], multipack: Count) -> List<Count> {
  var counts = bags.map(bag => bag.count).filter(count => count != 1)
  counts.extend(in_title)
  counts.extend(counts_in(item.field("size")))

  // A multipack that can't be read adds nothing to a count that can.
  is_telling = if multipack is some(count) { count > 1 } else { counts.is_empty() }
  if is_telling { counts.push(multipack) }

  counts
}

fn multipack_of(item: Element) -> Count {
  written = item.field("multipack")
  if written.is_empty() { 1 } else { written.parse_digits(10) }
}

fn current_price(item: Element, now: Moment) -> Price {
  if item.all("subscription_cost").first() is some(cost) { return price_in(cost, "amount") }

  is_on_sale = not item.field("sale_price").is_empty() and is_sale_running(item, now)
  price_in(item, if is_on_sale { "sale_price" } else { "price" })
}

fn price_in(element: Element, field: Str) -> Price {
  parse_price(element.field(field)) else fail Unreadable { field }
}

fn is_sale_running(item: Element, now: Moment) -> Bool {
  field = "sale_price_effective_date"
  period = item.field(field)
  if period.is_empty() { return true }

  (first, some(last)) = period.cut('/') else fail Unreadable { field }
  start = parse_time(first.trim(), "00:00:00") else fail Unreadable { field }
  end = parse_time(last.trim(), "23:59:59") else fail Unreadable { field }
  start <= now <= end
}

// Unlike RFC 3339, a feed may leave out the time, the seconds, the zone or the zone's colon.
fn parse_time(text: Str, default_time: Str) -> Moment? {
  (date, after_date) = text.cut('T')
  rest = after_date else default_time
  zone_at = rest.find_in(zone_start) else rest.size
  (clock, zone) = (rest[..zone_at], rest[zone_at..])
  seconds = if clock.count(":") == 1 { ":00" } else { "" }
  offset = match zone.size {
    0 => "Z"
    5 => "{zone.first_bytes(3)}:{zone.last_bytes(2)}"
    else => "{zone}"
  }

  time.parse("{date}T{clock}{seconds}{offset}")
}

const zone_start = ascii_set("Z+-")

table availability_named(name: Str) -> Availability? {
  "in_stock" or "limited_availability" => :in_stock
  "out_of_stock" or "discontinued"     => :out_of_stock
  "preorder"                           => :preorder
  "backorder"                          => :backorder
  else                                 => none
}
