// The terms that page.stet's claims are written in.
part of page

spec fn is_from(offer: Offer, html: Document) -> Bool {
  any at, node in html.nodes { is_written_at(offer, node) and html.still_has(at) }
}

spec fn is_range_from(shown: ShownRange, html: Document) -> Bool {
  any at, node in html.nodes {
    node.position == shown.location.position and html.still_has(at)
  }
}

spec fn is_written_at(offer: Offer, node: Node) -> Bool {
  position = offer.location.position
  node.position == position or (offer.source == :json_ld and is_place_in(node, position))
}

spec fn is_placed(listing: Listing, html: Document, source: Source) -> Bool {
  listing.is_at_node_of(html) or (source == :json_ld and is_in_script(listing, html))
}

spec fn Listings.are_placed_in(self, html: Document) -> Bool {
  @shown.all(listing => is_placed(listing, html, :page))
    and @ranges.all(line => html.still_has(line.at))
    and @microdata.all(listing => is_placed(listing, html, :microdata))
    and @json_ld.listings.all(listing => is_placed(listing, html, :json_ld))
}

spec fn Page.has_range(self, html: Document, line: RangeLine) -> Bool {
  node = html.nodes.get(line.at) else return false
  @ranges.any(shown => shown.range == line.range and shown.location.position == node.position)
}

// A listing is a problem at its location, or else an offer there with all the values that it
// states.
spec fn Page.accounts_for(self, html: Document, source: Source, listing: Listing) -> Bool {
  node = html.nodes.get(listing.at) else return false
  position = if listing.origin is :json_ld(_, brace) { brace } else { node.position }
  said = listing.description
  has_unreadable = listing.origin is :microdata(names) | :json_ld(names, _) and names.size > 0
  is_readable = not has_unreadable and said.prices.size <= 1 and said.stock is not :unclear(_)
  @problems.any(problem => problem.location.position == position)
    or (is_readable and any offer in @offers {
      offer.source == source
        and offer.location.position == position
        and offer.price == said.prices.first()
        and said.stock
          == (if offer.availability is some(stated) { :known(stated) } else { :unstated })
        and offer.is_implied == (listing.origin is :implied | :beside_range(true))
    })
}

spec fn Page.accounts_for_all(self, html: Document, source: Source, listings: [Listing]) -> Bool {
  every listing in listings {
    @accounts_for(html, source, listing)
      or is_headline(listing, listings)
      or is_idle_badge(listing)
      or is_blank(listing)
  }
}

// A listing may be left out if it has no size or code, and repeats the price of one that does. Any
// stock that it states has to be that one's too, which is taken to be in stock if it has none.
spec fn is_headline(listing: Listing, listings: [Listing]) -> Bool {
  listing.description.is_anonymous() and any other in listings {
    stock = other.description.stock
    other.description.prices == listing.description.prices
      and not other.description.is_anonymous()
      and every stated: Availability {
        if listing.description.stock.may_be(stated) {
          stock.may_be(stated) or (stock is :unstated and stated == :in_stock)
        }
      }
  }
}

// So may a badge that a style sheet may be hiding, if it has no price, size or code.
spec fn is_idle_badge(listing: Listing) -> Bool {
  listing.origin is :idle_badge
    and listing.description.prices.is_empty()
    and listing.description.is_anonymous()
}

// What's left of a range's wording may have neither a price nor stock.
spec fn is_blank(listing: Listing) -> Bool {
  listing.origin is :beside_range(_)
    and listing.description.prices.is_empty()
    and listing.description.stock is :unstated
}

spec fn Page.extends(self, earlier: Page) -> Bool {
  earlier.offers.all(offer => @offers.has(offer))
    and earlier.problems.all(problem => @problems.has(problem))
}
