// Helpers for the other modules' tests.
import ./description { describe, name_without_count }
import ./feed { Item }
import ./listing { Listing }
import ./markup { Position }
import ./offer { Availability, Location, Offer, Source }

pub fn offer_from(source: Source, wording: Str, line: Int = 1) -> Offer {
  location = Location { file: source.name, position: Position { line, column: 1 } }
  describe(wording).offer(source, location)
}

pub fn item_from(offer: Offer, name: Str = "kenya", link: Str = "") -> Item {
  Item { id: "", title: "", name: [name], name_without_count: [name], link, offer }
}

// Returns "variant: price availability codes", leaving out what isn't stated.
pub fn summary(listing: Listing) -> Text {
  said = listing.description
  possible = Availability.all.filter(each => said.stock.may_be(each))
  facts = said.prices.map(price => "{price}") + possible.map(each => "{each.label}")
  "{said.variant()}: {(facts + said.codes).join(" ")}"
}

pub fn microdata_item(property: Str, kind: Str, parts: [Text]) -> Text {
  role = if property.is_empty() { "" } else { "itemprop={property}" }
  "<div {role} itemscope itemtype='https://schema.org/{kind}'>{parts.join("")}</div>"
}

pub fn meta(property: Str, value: Str) -> Text { "<meta itemprop={property} content='{value}'>" }

pub fn offer_at(price: Str, parts: [Text] = []) -> Text {
  microdata_item("offers", "Offer", [meta("price", price), parts.join("")])
}

pub fn kenya(parts: [Text]) -> Text {
  microdata_item("", "Product", ["<h1 itemprop=name>Kenya</h1>", parts.join("")])
}

// Single quotes stand for double ones.
pub fn script(json: Str) -> Text {
  "<script type=application/ld+json>{json.replace("'", "\"")}</script>"
}

pub fn object(kind: Str, members: [Text]) -> Text {
  "\{{(["'@type': '{kind}'"] + members).join(", ")}}"
}

pub fn product(name: Str, members: [Text] = []) -> Text {
  object("Product", ["'name': '{name}'"] + members)
}

pub fn reference(id: Str) -> Text { "\{'@id': '{id}'}" }
