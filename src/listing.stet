// What a page says about one offer, before it's known whether that can be compared.
import ./description { Description }
import ./document { Document, Node }
import ./json_ld { is_json_ld }
import ./markup { Position }
import ./microdata { is_offer }

pub data Listing {
  at: Int,  // The node that has its price, or else its stock.
  description: Description,
  origin: Origin,
  card: NamedCard? = none,
}

// What a listing was read from. `unreadable` names the properties that made no sense.
pub type Origin =
  | wording  // A visible price, or a variant's stock.
  | implied  // Visible stock that's stated for something wider, as in Offer.
  | idle_badge  // A "Sold out" that a style sheet may hide, since the page is still selling.
  | beside_range(is_implied: Bool)  // The rest of a range's wording, which has no price.
  | microdata(unreadable: List<Text>)
  | json_ld(unreadable: List<Text>, brace: Position)  // The brace begins its object.

// The card around a visible offer, if its heading seems to name another coffee.
pub data NamedCard {
  at: Int,
  is_rival: Bool = false,  // Whether the offer conflicts with the page's own.
}

pub fn Listing.is_implied(self) -> Bool { @origin is :implied | :beside_range(true) }
pub fn Listing.is_rival(self) -> Bool { @card is some(card) and card.is_rival }

pub fn Listing.unreadable(self) -> List<Text> {
  if @origin is :microdata(names) | :json_ld(names, _) { names } else { [] }
}

pub fn Listing.position_in(self, html: Document) -> Position {
  if @origin is :json_ld(_, brace) { brace } else { html.nodes[@at].position }
}

// A listing is read from text, the label of a group of options, an item of microdata or a script.
pub fn is_read_for_offers(node: Node) -> Bool {
  not node.text.is_empty() or node.name == "optgroup" or is_offer(node) or is_json_ld(node)
}

pub spec fn Listing.is_at_node_of(self, html: Document) -> Bool {
  html.still_has(@at) and @origin is not :json_ld(_, _)
}

// The listings may differ in which variant they're for, but not in what's compared or where it is.
pub spec fn have_same_values(listings: [Listing], others: [Listing]) -> Bool {
  listings.size == others.size and every index, listing in listings {
    other = others[index]
    listing.at == other.at
      and listing.origin == other.origin
      and listing.description.prices == other.description.prices
      and listing.description.stock == other.description.stock
  }
}
