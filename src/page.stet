// Reads one product page: what it shows, what its microdata and JSON-LD claim, and how a feed can
// refer to it.
import ./address { is_link_code, slug }
import ./description { Description, describe }
import ./document { Document, Node, root }
import ./json_ld { is_place_in }
import ./json_ld_offers { JsonLdOffers, is_in_script, read_json_ld }
import ./listing { Listing, NamedCard, have_same_values }
import ./markup { Position }
import ./microdata_offers { microdata_listings }
import ./offer { Location, Offer, Problem, Range, Source }
import ./panels { MainContent, is_in_panel, without_panels }
import ./visible { RangeLine, read_visible }

pub data Page {
  file: Text,
  title: Text,
  name: List<Text>,  // The words of the title that name the coffee.
  slugs: List<Text>,
  offers: List<Offer> = [],
  ranges: List<ShownRange> = [],
  problems: List<Problem> = [],
}

pub data ShownRange { location: Location, range: Range }

pub fn read(file: Str, source: [u8]) -> Page { from_document(file, Document.from_html(source)) }

fn from_document(file: Str, take html: Document) -> Page {
  // No offer comes from a related-products panel.
  claim every offer in result.offers {
    any at, node in (old html).nodes {
      is_written_at(offer, node) and not is_in_panel(old html, at)
    }
  }

  // Nor does any range.
  claim every shown in result.ranges {
    any at, node in (old html).nodes {
      node.position == shown.location.position and not is_in_panel(old html, at)
    }
  }

  addresses = slugs_of(file, html)
  from_content(file, without_panels(html, addresses))
}

fn from_content(file: Str, content: MainContent) -> Page {
  claim every offer in result.offers { is_from(offer, content.html) }
  claim every shown in result.ranges { is_range_from(shown, content.html) }

  // No range that's found is dropped or changed.
  claim every line in listings_in(file, content).ranges { result.has_range(content.html, line) }

  // No price that's found is dropped or changed.
  claim result.accounts_for_all(content.html, :page, listings_in(file, content).shown)
  claim result.accounts_for_all(content.html, :microdata, listings_in(file, content).microdata)
  claim result.accounts_for_all(content.html, :json_ld, listings_in(file, content).json_ld.listings)

  from_listings(file, content, listings_in(file, content))
}

fn from_listings(file: Str, content: MainContent, listings: Listings) -> Page {
  proved require listings.are_placed_in(content.html)
  claim every offer in result.offers { is_from(offer, content.html) }
  claim every shown in result.ranges { is_range_from(shown, content.html) }
  claim every line in listings.ranges { result.has_range(content.html, line) }
  claim result.accounts_for_all(content.html, :page, listings.shown)
  claim result.accounts_for_all(content.html, :microdata, listings.microdata)
  claim result.accounts_for_all(content.html, :json_ld, listings.json_ld.listings)

  Listings { shown, ranges, microdata, json_ld } = listings
  var page = Page {
    file,
    title: content.title_text(),
    name: content.name,
    slugs: slugs_of(file, content.html),  // A panel may give another page's address.
    ranges: ranges.map(line => ShownRange {
      location: Location { file, position: content.html.nodes[line.at].position },
      range: line.range,
    }),
  }

  page.add(content.html, :page, shown)
  page.offers.append(implied_offers(page.offers))
  page.add(content.html, :microdata, microdata)
  page.add(content.html, :json_ld, json_ld.listings)
  if ranges.is_empty() and shown.all(listing => listing.description.prices.is_empty()) {
    location = Location { file, position: content.html.nodes[content.title else root].position }
    page.problems.push(Problem { location, message: "no visible price was found" })
  }

  if microdata.is_empty() {
    lookalikes = content.lookalikes.map(at => content.html.nodes[at].position)
    page.list(lookalikes, "this microdata may or may not be for the page's coffee")
  }

  page.list(json_ld.unreadable, "this JSON-LD can't be read")
  page.list(json_ld.doubtful, "this JSON-LD may or may not be for the page's coffee")
  page
}

fn Page.list(edit self, positions: [Position], message: Str) {
  claim @offers == old @offers and @extends(old self)

  problems =
    positions.map(position => Problem { location: Location { file: @file, position }, message })
  @problems.append(problems)
}

spec fn is_from(offer: Offer, html: Document) -> Bool {
  any at, node in html.nodes { is_written_at(offer, node) and html.still_has(at) }
}

spec fn is_range_from(shown: ShownRange, html: Document) -> Bool {
  any at, node in html.nodes {
    node.position == shown.location.position and html.still_has(at)
  }
}

spec fn Page.has_range(self, html: Document, line: RangeLine) -> Bool {
  node = html.nodes.get(line.at) else return false
  @ranges.any(shown => shown.range == line.range and shown.location.position == node.position)
}

spec fn is_written_at(offer: Offer, node: Node) -> Bool {
  position = offer.location.position
  node.position == position or (offer.source == :json_ld and is_place_in(node, position))
}

spec fn is_placed(listing: Listing, html: Document, source: Source) -> Bool {
  listing.is_at_node_of(html) or (source == :json_ld and is_in_script(listing, html))
}

data Listings {
  shown: List<Listing>,
  ranges: List<RangeLine>,
  microdata: List<Listing>,
  json_ld: JsonLdOffers,
}

spec fn Listings.are_placed_in(self, html: Document) -> Bool {
  @shown.all(listing => is_placed(listing, html, :page))
    and @ranges.all(line => html.still_has(line.at))
    and @microdata.all(listing => is_placed(listing, html, :microdata))
    and @json_ld.listings.all(listing => is_placed(listing, html, :json_ld))
}

fn listings_in(file: Str, content: MainContent) -> Listings {
  claim result.are_placed_in(content.html)

  // What each source says may help to identify the other's offers, but never changes their values.
  claim have_same_values(result.shown, read_visible(content).listings)
  claim have_same_ends(result.ranges, read_visible(content).ranges)
  claim have_same_values(result.microdata, microdata_listings(content))
  claim have_same_values(
    result.json_ld.listings,
    read_json_ld(content, slugs_of(file, content.html)).listings,
  )

  visible = read_visible(content)
  var shown = take visible.listings, ranges = take visible.ranges
  var microdata = microdata_listings(content)
  var json_ld = read_json_ld(content, slugs_of(file, content.html))
  complete_pairs(content, edit shown, edit microdata)
  if json_ld.listings.size == 1 and lone_offer(shown) is some(at) {
    complete_lone_pair(edit shown[at].description, edit json_ld.listings[0].description)

    // This passes on what the page has learned.
    complete_pairs(content, edit shown, edit microdata)
  }

  mark_rival_cards(edit shown)
  sells_subscriptions = content.html.text_in(root).lower_ascii().contains("subscri")
    or shown.any(listing => listing.description.all_terms().any(terms => terms != :one_time))
  if sells_subscriptions {
    doubt_discounts(edit shown)
    doubt_discounts(edit microdata)
    doubt_discounts(edit json_ld.listings)
    doubt_lower_ranges(edit ranges)
  }

  Listings { shown, ranges, microdata, json_ld }
}

spec fn have_same_ends(lines: [RangeLine], others: [RangeLine]) -> Bool {
  lines.size == others.size and every index, line in lines {
    line.at == others[index].at and line.range.ends == others[index].range.ends
  }
}

spec fn Page.accounts_for_all(self, html: Document, source: Source, listings: [Listing]) -> Bool {
  every listing in listings {
    @accounts_for(html, source, listing)
      or is_headline(listing, listings)
      or is_idle_badge(listing)
      or is_blank(listing)
  }
}

// A listing may be left out if it has no size or code, and repeats the price of one that does. Any
// stock that it states has to be that one's too, which is taken to be in stock if it has none.
spec fn is_headline(listing: Listing, listings: [Listing]) -> Bool {
  is_anonymous(listing.description) and any other in listings {
    stock = other.description.availabilities
    other.description.prices == listing.description.prices
      and not is_anonymous(other.description)
      and every stated in listing.description.availabilities {
        stock.has(stated) or (stock.is_empty() and stated == :in_stock)
      }
  }
}

// So may a badge that a style sheet may be hiding, if it has no price, size or code.
spec fn is_idle_badge(listing: Listing) -> Bool {
  listing.origin is :idle_badge
    and listing.description.prices.is_empty()
    and is_anonymous(listing.description)
}

// What's left of a range's wording may have neither a price nor stock.
spec fn is_blank(listing: Listing) -> Bool {
  listing.origin is :beside_range(_)
    and listing.description.prices.is_empty()
    and listing.description.availabilities.is_empty()
}

// A listing is a problem at its location, or else an offer there with all the values that it
// states.
spec fn Page.accounts_for(self, html: Document, source: Source, listing: Listing) -> Bool {
  node = html.nodes.get(listing.at) else return false
  position = if listing.origin is :json_ld(_, brace) { brace } else { node.position }
  said = listing.description
  has_unreadable = listing.origin is :microdata(names) | :json_ld(names, _) and names.size > 0
  is_readable = not has_unreadable and said.prices.size <= 1 and said.availabilities.size <= 1
  @problems.any(problem => problem.location.position == position)
    or (is_readable and any offer in @offers {
      offer.source == source
        and offer.location.position == position
        and offer.price == said.prices.first()
        and offer.availability == said.availabilities.first()
        and offer.is_implied == (listing.origin is :implied | :beside_range(true))
    })
}

fn slugs_of(file: Str, html: Document) -> List<Text> {
  var slugs: List<Text> = [slug(file)]
  for node in html.nodes {
    if node.attribute("rel") == "canonical" { slugs.push_unique(slug(node.attribute("href"))) }
    if node.attribute("property") == "og:url" { slugs.push_unique(slug(node.attribute("content"))) }
  }

  slugs
}

// Microdata often marks up just a price, and leaves the size and terms to the words around it. So
// if an element has one offer of each kind, they help to identify each other. Neither takes the
// other's price or stock, which are what's being compared.
fn complete_pairs(content: MainContent, edit shown: List<Listing>, edit microdata: List<Listing>) {
  claim have_same_values(shown, old shown) and have_same_values(microdata, old microdata)

  html = content.html
  shown_at = shown.map(listing => listing.at)
  priced_at =
    shown.filter(listing => not listing.description.prices.is_empty()).map(listing => listing.at)
  microdata_at = microdata.map(listing => listing.at)
  for edit listing in microdata {
    // A sold-out size on a menu doesn't come between a price and its microdata.
    nearest = element_around(html, listing.at, shown_at)
    is_unpriced = html.those_in(nearest, priced_at).is_empty()
      and html.those_in(nearest, shown_at).size == 1
      and not describe(html.spaced_text_in(nearest)).lists_sizes()
    partners = if is_unpriced { shown_at[..] } else { priced_at[..] }
    around = element_around(html, listing.at, partners)
    [at] = html.those_in(around, partners) else continue
    if html.those_in(around, microdata_at).size > 1 { continue }

    edit partner = shown.first_where(other => other.at == at) else panic("it came from that list")
    complete_pair(edit partner.description, edit listing.description, content.holds_title(around))
  }
}

// Returns the smallest node around `start` that has one of `others` in it, or else the root.
fn element_around(html: Document, start: Int, others: [Int]) -> Int {
  var around = start
  while around != root and html.those_in(around, others).is_empty() {
    around = html.nodes[around].parent
  }

  around
}

fn complete_pair(edit shown: Description, edit embedded: Description, is_whole_page: Bool) {
  if embedded.terms.is_empty() {
    // A page that shows just a subscription may still have its one-time price in its microdata.
    are_same_price = shown.prices.any(a => embedded.prices.any(b => a.agrees_with(b)))
    is_doubtful = is_whole_page and not are_same_price and shown.variant().terms != :one_time
    embedded.terms = if is_doubtful { [:unclear] } else { shown.terms }
  }

  embedded.inherit(Description { bags: shown.bags, grinds: shown.grinds })
  if shown.bags.is_empty() {
    shown.inherit(Description { bags: embedded.bags, codes: embedded.codes })
  }
}

// As with microdata, a sold-out size on a menu doesn't count beside a price.
fn lone_offer(shown: [Listing]) -> Int? {
  if shown is [only] and only.origin is not :beside_range(_) { return 0 }
  if shown.count(listing => not listing.description.prices.is_empty()) > 1 { return none }

  shown.find_where(listing => not listing.description.prices.is_empty())
}

fn complete_lone_pair(edit shown: Description, edit json_ld: Description) {
  complete_pair(edit shown, edit json_ld, is_whole_page: true)

  // With no size between them, it takes a code to hold them together.
  if json_ld.bags.is_empty() and json_ld.codes.all(code => is_link_code(code)) {
    json_ld.add(Description { codes: shown.codes })
  }
}

// If a source gives a variant a second, lower price without saying why, it may be the subscribers'.
fn doubt_discounts(edit listings: List<Listing>) {
  claim have_same_values(listings, old listings)

  for at in 0..listings.size {
    listing = listings[at]
    if listing.is_rival() or not listing.description.terms.is_empty() { continue }

    // A rival card that comes first may yet turn out to have the one-time price.
    is_doubtful = listings.any(other => {
      undercuts(listing.description, other.description)
        and not (other.is_rival() and other.at > listing.at)
    })

    if is_doubtful { listings[at].description.terms = [:unclear] }
  }
}

fn undercuts(a: Description, b: Description) -> Bool {
  are_identified =
    not (a.bags.is_empty() or b.bags.is_empty()) or a.codes.any(code => b.codes.has(code))
  a.prices.any(low => b.prices.any(high => low.amount < high.amount))
    and are_identified
    and a.grinds == b.grinds
    and a.variant().is_compatible(b.variant())
}

// So may a second range that's lower at both ends.
fn doubt_lower_ranges(edit lines: List<RangeLine>) {
  claim have_same_ends(lines, old lines)

  plain = lines.map(line => line.range).filter(range => not range.may_be_another_products)
  for edit line in lines {
    is_doubtful = line.as_price.terms.is_empty() and plain.any(other => is_below(line.range, other))
    if is_doubtful { line.range.variant.terms = :unclear }
  }
}

fn is_below(range: Range, other: Range) -> Bool {
  range.variant == other.variant
    and range.ends.low.amount < other.ends.low.amount
    and range.ends.high.amount < other.ends.high.amount
}

fn Page.add(edit self, html: Document, source: Source, listings: [Listing]) {
  proved require every listing in listings { is_placed(listing, html, source) }
  claim @accounts_for_all(html, source, listings)
  claim every offer in @offers { (old @offers).has(offer) or is_from(offer, html) }
  claim @extends(old self)

  for listing in listings {
    // A price at the top of a page just repeats that of one of its variants.
    said = listing.description
    is_repeat = is_anonymous(said) and listings.any(other => repeats(said, other.description))

    // A badge gets this far since the microdata around it may have given it a size.
    is_idle = is_anonymous(said) and said.prices.is_empty() and listing.origin is :idle_badge

    // So does a range's wording, since it may identify the microdata beside it.
    says_nothing = listing.origin is :beside_range(_)
      and said.prices.is_empty()
      and said.availabilities.is_empty()
    if not (is_repeat or is_idle or says_nothing) { @add_one(html, source, listing, listings) }
  }
}

fn repeats(headline: Description, other: Description) -> Bool {
  other.prices == headline.prices
    and not is_anonymous(other)
    and headline.availabilities.all(stock => stock == (other.availabilities.first() else :in_stock))
}

fn Page.add_one(edit self, html: Document, source: Source, listing: Listing, listings: [Listing]) {
  proved require is_placed(listing, html, source)
  claim @accounts_for(html, source, listing)
  claim every offer in @offers { (old @offers).has(offer) or is_from(offer, html) }
  claim @extends(old self)

  said = listing.description
  location = Location { file: @file, position: listing.position_in(html) }
  var messages = listing.unreadable().map(field => "{field} is missing or unreadable")
  if said.availabilities.size > 1 { messages.push("the wording about stock contradicts itself") }
  if obstacle(said) is some(message) {
    messages.push(message)
  } else if listing.is_rival() or (source == :page and may_be_another_product(listing, listings)) {
    messages.push("this price may be another product's")
  } else {
    @offers.push(Offer { ..said.offer(source, location), is_implied: listing.is_implied() })
  }

  @problems.append(messages.map(message => Problem { location, message }))
}

spec fn Page.extends(self, earlier: Page) -> Bool {
  earlier.offers.all(offer => @offers.has(offer))
    and earlier.problems.all(problem => @problems.has(problem))
}

// Beside a plain "250g $18", the line "Peru 250g $7" is hardly a second price for the same bag.
// Nor is the price in a card that's headed "Peru".
fn may_be_another_product(listing: Listing, listings: [Listing]) -> Bool {
  said = listing.description
  if said.is_label() and listing.card is none { return false }

  identified = listings.filter(other => not is_anonymous(other.description))
  identified.any(other => {
    // Whatever its heading, the page's first card outranks the rest, and any card a later line.
    is_plain = other.card is none
      or (other.card?.at == identified[0].card?.at and other.card?.at != listing.card?.at)
      or (other.at < listing.at and not said.is_label())
    is_plain
      and other.description.is_label()
      and says_otherwise(other.description, said)
      and other.description.variant().is_compatible(said.variant())
  })
}

fn says_otherwise(plain: Description, doubtful: Description) -> Bool {
  if doubtful.prices.is_empty() {
    return doubtful.availabilities.first() != (plain.availabilities.first() else :in_stock)
  }

  not plain.prices.is_empty() and plain.prices != doubtful.prices
}

// This has to come before `doubt_discounts`, which would take such a card for a discount.
fn mark_rival_cards(edit listings: List<Listing>) {
  claim have_same_values(listings, old listings)

  for at in 0..listings.size {
    card = listings[at].card else continue
    is_rival = may_be_another_product(listings[at], listings)
    listings[at].card = NamedCard { ..card, is_rival }
  }
}

// Matching prefers a grind's own offer to one for any grind. So where one of those has only a price
// and the other only stock, this repeats the wider one for that grind. The same goes for intervals.
fn implied_offers(shown: [Offer]) -> List<Offer> {
  claim every offer in result {
    shown.any(wider => wider.location == offer.location and wider.source == offer.source)
  }

  if shown.all(offer => offer.price is not none) { return [] }

  shown.filter_map(own => {
    has_price = own.price is not none
    is_wanting = if has_price {
      own.availability is none
    } else {
      own.availability != :out_of_stock
    }

    others = shown.filter(
      other => (other.price is not none) != has_price and other.variant.covers(own.variant)
    )
    nearest = try others.max_by(
      other => (
        other.variant.grind == own.variant.grind,
        other.variant.grind is not none,
        other.variant.terms == own.variant.terms,
      )
    )
    if not is_wanting or own.variant.covers(nearest.variant) { return none }

    Offer {
      ..nearest,
      variant: own.variant,
      codes: [],
      availability: if has_price { nearest.availability } else { none },
      is_implied: true,
    }
  })
}

fn is_anonymous(said: Description) -> Bool { said.variant().bag is none and said.codes.is_empty() }

// Returns the reason that a listing can't be compared, if there is one.
fn obstacle(said: Description) -> Text? {
  if said.prices.size > 1 {
    return "one line has several prices, and it's unclear which is which"
  }

  if is_anonymous(said) {
    what = if said.prices.is_empty() { "offer" } else { "price" }
    return "this {what} has no code, and no one bag size"
  }

  if said.variant().terms is :unclear { return "this price may or may not be for a subscription" }

  none
}
