// Finds the coffee's offers in a page's JSON-LD.
import ./address { link_code }
import ./description { Description }
import ./document { Document }
import ./json_ld { JsonLd, is_place_in }
import ./listing { Listing }
import ./markup { Position }
import ./panels { MainContent }
import ./products { Products, after_coffee }
import ./schema {
  Items, OfferItem, describe_offer, describe_prices, describe_product, has_one_price,
}

pub data JsonLdOffers {
  listings: List<Listing>,
  unreadable: List<Position>,  // The scripts that aren't valid JSON.
  doubtful: List<Position>,    // The products and offers that may or may not be the coffee's.
}

// A url that ends in one of `slugs` leads to this page.
pub fn read_json_ld(content: MainContent, slugs: [Text]) -> JsonLdOffers {
  claim every listing in result.listings { is_in_script(listing, content.html) }

  graph = JsonLd(content.html)
  catalog = Products(graph, content.name, slugs)
  var listings = List<Listing>(), doubtful = copy catalog.doubtful
  for at, offer in own_offers(graph, catalog, content.name) {
    // The coffee may refer to an offer that's written as a related product's.
    if catalog.related.has(at) or offer.item.offered.any(other => catalog.related.has(other)) {
      doubtful.push(at)
    } else {
      listings.append(list_offer(graph, offer, content.name))
    }
  }

  JsonLdOffers {
    listings: listings.sorted_by(listing => {
      position = listing.position_in(content.html)
      (position.line, position.column)
    }),
    unreadable: graph.unreadable.map(at => content.html.nodes[at].position),
    doubtful: doubtful.map(at => graph.values[at].position),
  }
}

pub spec fn is_in_script(listing: Listing, html: Document) -> Bool {
  html.still_has(listing.at)
    and listing.origin is :json_ld(_, brace)
    and is_place_in(html.nodes[listing.at], brace)
}

data OwnOffer { item: OfferItem, about_product: Description }

// Returns each offer once, however often it's reached. A variant has its say before its group.
fn own_offers(graph: JsonLd, catalog: Products, coffee: [Text]) -> Map<Int, OwnOffer> {
  var found = Map<Int, OwnOffer>()
  for product in catalog.own.sorted_by(at => -catalog.groups_of(at).size) {
    groups = catalog.groups_of(product)
    offers = offers_of(graph, product, groups)
    var about = describe_product(graph, product, groups, offers.size, coffee)
    if after_coffee(graph.text(product, "name"), coffee) is some(rest) { about.inherit(rest) }

    for item in offers {
      edit offer = found.get_or_insert(item.at, OwnOffer { item, about_product: about })
      offer.item.aggregate = offer.item.aggregate else item.aggregate
      offer.about_product.inherit_nearby(about)
    }
  }

  found
}

// An AggregateOffer stands for the offers in it, or for itself if it has just one price. A
// reference back to the product, its groups or an aggregate is a loop.
fn offers_of(graph: JsonLd, product: Int, groups: [Int]) -> List<OfferItem> {
  owners = groups + [product]
  var offers = List<OfferItem>(), seen = Set.of(owners)
  var pending: List<(Int, Int?)> = graph.values_of(product, "offers").map(at => (at, none))

  // The last is taken first, and an offer that's also in an aggregate needs what that says.
  pending.sort_by(((at, _)) => graph.is_a(at, "AggregateOffer"))
  while pending.pop() is some((at, aggregate)) {
    if seen.has(at) { continue }

    seen.add(at)
    if graph.is_a(at, "AggregateOffer") {
      inner = graph.values_of(at, "offers").filter(each => each != at and not owners.has(each))
      for each in inner { pending.push((each, at)) }
      if not (inner.is_empty() and has_one_price(graph, at)) { continue }
    }

    offered = graph.values_of(at, "itemOffered").filter(each => not owners.has(each))
    offers.push(OfferItem { at, aggregate, offered })
  }

  offers
}

fn list_offer(graph: JsonLd, offer: OwnOffer, coffee: [Text]) -> List<Listing> {
  claim every listing in result {
    listing.origin is :json_ld(_, brace)
      and graph.values.any(value => listing.at == value.node and brace == value.position)
  }

  var description = describe_offer(graph, offer.item, coffee)
  description.inherit_nearby(offer.about_product)
  if link_code(graph.text(offer.item.at, "url")) is some(code) { description.codes.push(code) }

  describe_prices(graph, offer.item, description).map(price => {
    holds_price = not graph.values_of(price.item, "price").is_empty()
    holder = graph.values[if holds_price { price.item } else { offer.item.at }]
    Listing {
      at: holder.node,
      description: price.description,
      origin: :json_ld(price.unreadable, holder.position),
    }
  })
}
