// Reads the price ranges on a page. One may stand for the whole coffee, or in a variant's place, as
// in "250g $18 – $20".
part of visible

pub data RangeLine {
  at: Int,  // The node where the line begins.
  range: Range,
  as_price: Description,  // What a price in its place would be taken for.
}

// Whether these words, unlike "Shipping" or "Peru", leave a range to be the coffee's.
fn is_about_prices(words: [Text], coffee: [Text]) -> Bool {
  words.all(word => {
    coffee.has(word)
      or is_number(word)
      or word is "range" | "ranges" | "ranging" | "priced" | "pricing" | "cost" | "costs" | "run"
        | "runs" | "starting" | "between" | "depending" | "by" | "sizes" | "is" | "are" | "our"
        | "this" | "tax" | "taxes" | "including" | "included"
  })
}

// Returns every range, and takes out those that stand for the whole coffee.
fn Layout.take_ranges(edit self) -> List<RangeLine> {
  claim identical(@content, old @content)
  claim every line in result { @content.html.still_has(line.at) }

  lines = @lines.filter(line => line.ends is not none)
  if lines.is_empty() { return [] }

  cards = lines.map(line => @card_of_range(line))
  others = @notices().filter(notice => {
    not cards.any(card => @content.html.contains(card, @lines[notice.line].at))
  })

  plain = @without_wording_of(others)
  as_prices = plain.listings()
  near = plain.without_choices().describe_ranges()
  var ranges = List<RangeLine>(), headlines = Set<Int>()
  for listing in as_prices {
    said = near.get(listing.at) else continue
    range = @range_of(listing, said, as_prices)
    ranges.push(RangeLine { at: listing.at, range, as_price: listing.description })
    is_in_place = said.names_variant() or not said.codes.is_empty() or listing.card is not none
    if not is_in_place { headlines.add(listing.at) }
  }

  @set_aside(headlines)
  ranges
}

// A page's only price has most of the page for its card, with all the sizes that can be chosen.
fn Layout.card_of_range(self, line: Wording) -> Int {
  if @prices.size > 1 { @card_of(line.at) } else { line.at }
}

fn Layout.without_choices(self) -> Layout {
  var layout = copy self
  for edit line in layout.lines {
    if line.is_selected is not none and line.role is not :price {
      line.description = Description {}
    }
  }

  layout
}

// Returns what the nearest wording says of each range, by its node. Unlike a price, a range takes
// nothing from the rest of the page, and uses up no labels.
fn Layout.describe_ranges(self) -> Map<Int, Description> {
  var described = Map<Int, Description>()
  @walk((index, lead_in) => {
    line = @lines[index]
    if line.ends is not none { described[line.at] = @describe_range(line, lead_in) }
    index + 1
  })

  described
}

fn Layout.describe_range(self, line: Wording, lead_in: LeadIn) -> Description {
  card = @card_of_range(line)
  var said = @describe_in_place(line, card)
  if @has_sizes_after_prices(card) { _ = @describe_by_following(edit said, line, card) }
  lead_in.describe(edit said, is_only_offer: false)
  said
}

// Whether the last of the prices beside a card has its size after it, and so the others do too.
fn Layout.has_sizes_after_prices(self, card: Int) -> Bool {
  html = @content.html
  parent = html.nodes[card].parent
  [_, .., last] = html.those_in(parent, @offers) else return false
  last_card = @card_of(last)
  @lines_in(last_card).all(line => line.description.bags.is_empty())
    and @lines_in(parent).first_where(line => {
      line.at > last and (line.role is :heading(_) or not line.description.bags.is_empty())
    }) is some(next)
    and next.role is :label
    and next.is_selected is none
}

// `listing` is the range as it would be read if it were a price, and `near` is its nearest wording.
fn Layout.range_of(self, listing: Listing, near: Description, prices: [Listing]) -> Range {
  line = @lines_in(listing.at).first() else panic("the listing came from a line")
  variant = Description { ..near, terms: listing.description.terms }.variant()
  others = prices.filter(other => other.at != listing.at).map(other => other.description.variant())
  is_one_of_sizes = others.any(other => other.differs_in_size(variant))
    and not others.any(other => other.is_compatible(variant))
  is_named = listing.card is not none or not line.description.is_label()
  Range {
    ends: line.ends else panic("only ranges were described"),
    variant,
    is_size_sure: is_one_of_sizes or not line.description.bags.is_empty(),
    may_be_another_products: is_named and @prices[0] < (listing.card?.at else listing.at),
  }
}

// Leaves nothing of these lines but their stock.
fn Layout.set_aside(edit self, headlines: Set<Int>) {
  claim identical(@content, old @content)

  @has_range = true
  @lines = @lines.filter_map(line => {
    if not headlines.has(line.at) { return line }

    stock = line.description.stock
    if stock is :unstated { return none }

    Wording { ..line, role: :label, description: Description { stock }, ends: none }
  })

  @index_offers()
}

// A range in a variant's place is no offer, but "Sold out" beside it still is. "In stock" is too,
// if it's clear what for.
fn as_wording_beside_range(listing: Listing) -> Listing {
  var said = Description { ..listing.description, prices: [] }
  is_clear = said.variant().bag is not none and said.variant().terms is not :unclear
  if said.stock is :known(:in_stock) and not is_clear { said.stock = :unstated }
  Listing { ..listing, description: said, origin: :beside_range(listing.is_implied()) }
}
