// Reads one product page: what it shows, what its microdata and JSON-LD claim, and how a feed can
// refer to it.
part page_specs

import ./address { slug }
import ./description { Description }
import ./document { Document, Node, root }
import ./doubts {
  doubt_discounts, doubt_lower_ranges, have_same_ends, mark_rival_cards, may_be_another_product,
  sells_subscriptions,
}
import ./json_ld { is_place_in }
import ./json_ld_offers { JsonLdOffers, is_in_script, read_json_ld }
import ./listing { Listing, have_same_values }
import ./markup { Position }
import ./microdata_offers { microdata_listings }
import ./offer { Availability, Location, Offer, Problem, Range, Source }
import ./pairing { pair_sources }
import ./panels { MainContent, is_in_panel, without_panels }
import ./visible { RangeLine, read_visible }

pub data Page {
  file: Text,
  title: Text,
  name: List<Text>,  // The words of the title that name the coffee.
  slugs: List<Text>,
  offers: List<Offer> = [],
  ranges: List<ShownRange> = [],
  problems: List<Problem> = [],
}

pub data ShownRange { location: Location, range: Range }

pub fn read(file: Str, source: [u8]) -> Page { from_document(file, Document.from_html(source)) }

fn from_document(file: Str, take html: Document) -> Page {
  // No offer comes from a related-products panel.
  claim every offer in result.offers {
    any at, node in (old html).nodes {
      is_written_at(offer, node) and not is_in_panel(old html, at)
    }
  }

  // Nor does any range.
  claim every shown in result.ranges {
    any at, node in (old html).nodes {
      node.position == shown.location.position and not is_in_panel(old html, at)
    }
  }

  addresses = slugs_of(file, html)
  from_content(file, without_panels(html, addresses))
}

fn from_content(file: Str, content: MainContent) -> Page {
  claim every offer in result.offers { is_from(offer, content.html) }
  claim every shown in result.ranges { is_range_from(shown, content.html) }

  // No range that's found is dropped or changed.
  claim every line in listings_in(file, content).ranges { result.has_range(content.html, line) }

  // No price that's found is dropped or changed.
  claim result.accounts_for_all(content.html, :page, listings_in(file, content).shown)
  claim result.accounts_for_all(content.html, :microdata, listings_in(file, content).microdata)
  claim result.accounts_for_all(content.html, :json_ld, listings_in(file, content).json_ld.listings)

  from_listings(file, content, listings_in(file, content))
}

fn from_listings(file: Str, content: MainContent, listings: Listings) -> Page {
  proved require listings.are_placed_in(content.html)
  claim every offer in result.offers { is_from(offer, content.html) }
  claim every shown in result.ranges { is_range_from(shown, content.html) }
  claim every line in listings.ranges { result.has_range(content.html, line) }
  claim result.accounts_for_all(content.html, :page, listings.shown)
  claim result.accounts_for_all(content.html, :microdata, listings.microdata)
  claim result.accounts_for_all(content.html, :json_ld, listings.json_ld.listings)

  Listings { shown, ranges, microdata, json_ld } = listings
  var page = Page {
    file,
    title: content.title_text(),
    name: content.name,
    slugs: slugs_of(file, content.html),  // A panel may give another page's address.
    ranges: ranges.map(line => ShownRange {
      location: Location { file, position: content.html.nodes[line.at].position },
      range: line.range,
    }),
  }

  page.add(content.html, :page, shown)
  page.offers.append(implied_offers(page.offers))
  page.add(content.html, :microdata, microdata)
  page.add(content.html, :json_ld, json_ld.listings)
  if ranges.is_empty() and shown.all(listing => listing.description.prices.is_empty()) {
    location = Location { file, position: content.html.nodes[content.title else root].position }
    page.problems.push(Problem { location, message: "no visible price was found" })
  }

  if microdata.is_empty() {
    lookalikes = content.lookalikes.map(at => content.html.nodes[at].position)
    page.list(lookalikes, "this microdata may or may not be for the page's coffee")
  }

  page.list(json_ld.unreadable, "this JSON-LD can't be read")
  page.list(json_ld.doubtful, "this JSON-LD may or may not be for the page's coffee")
  page
}

fn Page.list(edit self, positions: [Position], message: Str) {
  claim @offers == old @offers and @extends(old self)

  problems =
    positions.map(position => Problem { location: Location { file: @file, position }, message })
  @problems.append(problems)
}

data Listings {
  shown: List<Listing>,
  ranges: List<RangeLine>,
  microdata: List<Listing>,
  json_ld: JsonLdOffers,
}

fn listings_in(file: Str, content: MainContent) -> Listings {
  claim result.are_placed_in(content.html)

  // What each source says may help to identify the other's offers, but never changes their values.
  claim have_same_values(result.shown, read_visible(content).listings)
  claim have_same_ends(result.ranges, read_visible(content).ranges)
  claim have_same_values(result.microdata, microdata_listings(content))
  claim have_same_values(
    result.json_ld.listings,
    read_json_ld(content, slugs_of(file, content.html)).listings,
  )

  visible = read_visible(content)
  var shown = take visible.listings, ranges = take visible.ranges
  var microdata = microdata_listings(content)
  var json_ld = read_json_ld(content, slugs_of(file, content.html))
  pair_sources(content, edit shown, edit microdata, edit json_ld.listings)
  mark_rival_cards(edit shown)
  if sells_subscriptions(content.html, shown) {
    doubt_discounts(edit shown)
    doubt_discounts(edit microdata)
    doubt_discounts(edit json_ld.listings)
    doubt_lower_ranges(edit ranges)
  }

  Listings { shown, ranges, microdata, json_ld }
}

fn slugs_of(file: Str, html: Document) -> List<Text> {
  var slugs: List<Text> = [slug(file)]
  for node in html.nodes {
    if node.attribute("rel") == "canonical" { slugs.push_unique(slug(node.attribute("href"))) }
    if node.attribute("property") == "og:url" { slugs.push_unique(slug(node.attribute("content"))) }
  }

  slugs
}

fn Page.add(edit self, html: Document, source: Source, listings: [Listing]) {
  proved require every listing in listings { is_placed(listing, html, source) }
  claim @accounts_for_all(html, source, listings)
  claim every offer in @offers { (old @offers).has(offer) or is_from(offer, html) }
  claim @extends(old self)

  for listing in listings {
    // A price at the top of a page just repeats that of one of its variants.
    said = listing.description
    is_repeat = said.is_anonymous() and listings.any(other => repeats(said, other.description))

    // A badge gets this far since the microdata around it may have given it a size.
    is_idle = said.is_anonymous() and said.prices.is_empty() and listing.origin is :idle_badge

    // So does a range's wording, since it may identify the microdata beside it.
    says_nothing =
      listing.origin is :beside_range(_) and said.prices.is_empty() and said.stock is :unstated
    if not (is_repeat or is_idle or says_nothing) { @add_one(html, source, listing, listings) }
  }
}

fn repeats(headline: Description, other: Description) -> Bool {
  other.prices == headline.prices
    and not other.is_anonymous()
    and (headline.stock is :unstated or headline.stock == :known(other.stock.presumed()))
}

fn Page.add_one(edit self, html: Document, source: Source, listing: Listing, listings: [Listing]) {
  proved require is_placed(listing, html, source)
  claim @accounts_for(html, source, listing)
  claim every offer in @offers { (old @offers).has(offer) or is_from(offer, html) }
  claim @extends(old self)

  said = listing.description
  location = Location { file: @file, position: listing.position_in(html) }
  var messages = listing.unreadable().map(field => "{field} is missing or unreadable")
  if said.stock is :unclear(_) { messages.push("the wording about stock contradicts itself") }
  if obstacle(said) is some(message) {
    messages.push(message)
  } else if listing.is_rival() or (source == :page and may_be_another_product(listing, listings)) {
    messages.push("this price may be another product's")
  } else {
    @offers.push(Offer { ..said.offer(source, location), is_implied: listing.is_implied() })
  }

  @problems.append(messages.map(message => Problem { location, message }))
}

// Matching prefers a grind's own offer to one for any grind. So where one of those has only a price
// and the other only stock, this repeats the wider one for that grind. The same goes for intervals.
fn implied_offers(shown: [Offer]) -> List<Offer> {
  claim every offer in result {
    shown.any(wider => wider.location == offer.location and wider.source == offer.source)
  }

  if shown.all(offer => offer.price is not none) { return [] }

  shown.filter_map(own => {
    has_price = own.price is not none
    is_wanting = if has_price {
      own.availability is none
    } else {
      own.availability != :out_of_stock
    }

    others = shown.filter(
      other => (other.price is not none) != has_price and other.variant.covers(own.variant)
    )
    nearest = try others.max_by(
      other => (
        other.variant.grind == own.variant.grind,
        other.variant.grind is not none,
        other.variant.terms == own.variant.terms,
      )
    )
    if not is_wanting or own.variant.covers(nearest.variant) { return none }

    Offer {
      ..nearest,
      variant: own.variant,
      codes: [],
      availability: if has_price { nearest.availability } else { none },
      is_implied: true,
    }
  })
}

// Returns the reason that a listing can't be compared, if there is one.
fn obstacle(said: Description) -> Text? {
  if said.prices.size > 1 {
    return "one line has several prices, and it's unclear which is which"
  }

  if said.is_anonymous() {
    what = if said.prices.is_empty() { "offer" } else { "price" }
    return "this {what} has no code, and no one bag size"
  }

  if said.variant().terms is :unclear { return "this price may or may not be for a subscription" }

  none
}
