// Finds the offers in a page's microdata, by following schema.org's nesting: a ProductGroup has
// Products, which have Offers or AggregateOffers of them, which have price specifications.
import ./description { Description }
import ./document { Node }
import ./listing { Listing, is_read_for_offers }
import ./microdata { Microdata, has_type, is_product, offer_around }
import ./panels { MainContent }
import ./schema { OfferItem, describe_offer, describe_prices, describe_product, has_one_price }

pub fn microdata_listings(content: MainContent) -> List<Listing> {
  claim every listing in result { listing.is_at_node_of(content.html) }

  items = Microdata(content.html)
  var listings = List<Listing>()
  for product in content.html.find_all(is_product) {
    offers = offers_of(items, product)
    groups: List<Int> = if group_of(items, product) is some(group) { [group] } else { [] }
    about_product = describe_product(items, product, groups, offers.size, content.name)
    for offer in offers {
      listings.append(list_offer(items, offer, about_product, content.name))
    }
  }

  listings.sorted_by(listing => listing.at)
}

fn list_offer(
  items: Microdata,
  offer: Int,
  about_product: Description,
  coffee: [Text],
) -> List<Listing> {
  proved require items.html.still_has(offer)
  claim every listing in result { listing.is_at_node_of(items.html) }

  item = OfferItem {
    at: offer,
    aggregate: items.html.closest(offer, is_aggregate),
    offered: items.property(offer, "itemOffered"),
  }

  var description = describe_offer(items, item, coffee)
  description.inherit_nearby(about_product)
  describe_prices(items, item, description).map(price => Listing {
    at: items.property(price.item, "price").first() else offer,
    description: price.description,
    origin: :microdata(price.unreadable),
  })
}

fn group_of(items: Microdata, product: Int) -> Int? {
  items.property(product, "isVariantOf").first()
    else items.html.closest(items.html.nodes[product].parent, is_product)
}

// An AggregateOffer stands for the offers in it, or for itself if it has just one price.
fn offers_of(items: Microdata, product: Int) -> List<Int> {
  claim every offer in result {
    items.html.still_has(offer) and is_read_for_offers(items.html.nodes[offer])
  }

  var offers = items.property(product, "offers")
  if offer_around(items.html, product) is some(offer) { offers.push(offer) }

  offers.flat_map(offer => {
    if not is_aggregate(items.html.nodes[offer]) { return [offer] }

    inner = items.property(offer, "offers")
    if inner.is_empty() and has_one_price(items, offer) { [offer] } else { inner }
  })
}

fn is_aggregate(node: Node) -> Bool { has_type(node, "AggregateOffer") }
