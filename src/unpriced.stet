// Makes an offer of each notice that isn't about a price, and keeps its wording away from the
// prices.
part of visible

// What a price is taken to be for, both with the page's notices and without them.
type Reading { at: Int, noticed: Description, alone: Description }

fn Layout.all_listings(self) -> List<Listing> {
  claim every listing in result { listing.is_at_node_of(@content.html) }

  as_written = @listings()
  notices = @notices()
  if notices.is_empty() { return as_written }

  alone = @without_wording_of(notices).listings()
  readings = List.filled_by(alone.size, at => {
    Reading { at: alone[at].at, noticed: as_written[at].description, alone: alone[at].description }
  })

  var kept = List<Notice>(), unpriced = List<Notice>()
  for notice in notices {
    owner = @owner_of(@lines[notice.line])
    nearby = readings.filter(reading => @content.html.contains(owner, reading.at))
    is_for_price = @describes_price(notice, nearby)
    if is_for_price { kept.push(notice) }

    // A column's header gives its prices their size but not their stock, and so still has more to
    // say.
    is_spent = is_for_price
      and not notice.said.lists_sizes()
      and nearby.any(price => notice.fits(price) and price.noticed.stock.is_stated())
    if not is_spent { unpriced.push(notice) }
  }

  var listings = @without_wording_of(notices, except: kept).listings()
  for listing in @unpriced_listings(unpriced, listings) {
    said = listing.description
    is_repeat = listings.any(other => {
      (other.description.variant(), other.description.stock, other.card)
        == (said.variant(), said.stock, listing.card)
    })

    if not is_repeat { listings.push(listing) }
  }

  listings
}

// Returns a listing for each bare "Sold out" that has made nothing near it sold out.
fn Layout.stray_badges(self, listings: [Listing]) -> List<Listing> {
  claim every listing in result { listing.is_at_node_of(@content.html) }

  sold_out = listings.filter(listing => listing.description.stock.may_be(:out_of_stock))
  badges = @lines.filter(line => {
    line.description == Description { stock: :known(:out_of_stock) }
      and (@has_range or not @prices.is_empty())
      and not sold_out.any(listing => @content.html.contains(@owner_of(line), listing.at))
      and @content.html.nodes[line.block].name != "th"
      and not @is_about_another(@branch_of(line))
  })

  is_selling = not badges.is_empty() and can_add_to_cart(@content.html)
  badges.map(line => Listing {
    at: line.at,
    description: line.description,
    origin: if is_selling and @is_marked_as_badge(line) { :idle_badge } else { :wording },
  })
}

// Whether each part of a line that gives its stock is in an element with "badge" in its class. An
// element that's around the line's block, or has other lines too, isn't the line's own.
fn Layout.is_marked_as_badge(self, line: Wording) -> Bool {
  html = @content.html
  stating = line.parts.filter(at => describe(html.nodes[at].text).stock.is_stated())
  parts = if stating.is_empty() { line.parts[..] } else { stating[..] }
  parts.all(at => {
    badge = html.closest(at, node => node.attribute("class").lower_ascii().contains("badge"))
      else return false
    html.contains(line.block, badge) and @lines_in(badge).all(other => other.at == line.at)
  })
}

// Whether an element has another name in a heading, or in a link that it begins with.
fn Layout.is_about_another(self, element: Int) -> Bool {
  lines = @lines_in(element)
  lines.any(line => @heads_another_coffee(line))
    or (lines is [first, ..]
      and @content.html.closest(first.at, node => node.name == "a") is not none
      and @content.heads_another_coffee(first.text))
}

fn Layout.heads_another_coffee(self, line: Wording) -> Bool {
  line.role is :heading(2..=6) and @content.heads_another_coffee(line.text)
}

// Returns a layout in which the notices' lines describe nothing, but for those that `except` has.
fn Layout.without_wording_of(self, notices: [Notice], except: [Notice] = []) -> Layout {
  claim identical(result.content, @content)

  var layout = copy self
  for index in notices.flat_map(notice => notice.lines) {
    if except.any(notice => notice.lines.has(index)) { continue }

    // A menu with no prices still says which grinds the page's price is for.
    line = @lines[index]
    is_on_menu = line.is_selected == false and not @lines_in(@owner_of(line))
      .any(other => { other.role is :price and other.is_selected is not none })
    if not is_on_menu { layout.lines[index].description = Description {} }
  }

  layout
}

fn Layout.describes_price(self, notice: Notice, prices: [Reading]) -> Bool {
  if notice.lines.any(index => @lines[index].is_selected == false) { return false }
  if prices.any(price => notice.gives_size(price)) { return true }

  // Another coffee's card mustn't make this one look sold out.
  is_named = notice.lines.any(index => @heads_another_coffee(@lines[index]))
  if is_named and notice.said.stock.may_be(:out_of_stock) { return false }

  varied = prices.filter(price => notice.fits(price) and notice.varies(price))
  if not varied.is_empty() {
    return varied.any(price => not @is_alternative(notice, price.at))
  }

  stock = notice.said.stock
  stocked = prices.filter(price => {
    price.noticed.stock != price.alone.stock
      and Availability.all.any(each => price.noticed.stock.may_be(each) and stock.may_be(each))
  })

  stocked.any(price => {
    price.noticed.variant().terms == notice.said.variant().terms
      or not @is_alternative(notice, price.at)
  }) and stocked.all(price => notice.fits(price) and price.noticed.stock == stock)
}

fn Notice.gives_size(self, price: Reading) -> Bool {
  price.noticed.bags != price.alone.bags and @said.has_sizes_of(price.noticed)
}

// Whether the notice gives a price its grind or terms.
fn Notice.varies(self, price: Reading) -> Bool {
  (not @said.grinds.is_empty() and price.noticed.grinds != price.alone.grinds)
    or (not @said.terms.is_empty() and price.noticed.terms != price.alone.terms)
}

// Whether a price is for nothing but what the notice names.
fn Notice.fits(self, price: Reading) -> Bool {
  named = @said.variant()
  (@said.bags.is_empty() or price.noticed.bags.is_empty() or @said.has_sizes_of(price.noticed))
    and Variant { grind: named.grind }.is_compatible(Variant {
      grind: price.noticed.variant().grind,
    })
    and (@said.terms.is_empty() or price.noticed.terms.all(terms => {
      terms is :unclear
        or named.terms is :unclear
        or Variant { terms }.is_compatible(Variant { terms: named.terms })
    }))
}

// "250g monthly, sold out" is another way to buy than the "250g $18" that it's laid out like.
fn Layout.is_alternative(self, notice: Notice, price: Int) -> Bool {
  html = @content.html
  status = @lines[notice.line]
  (own, other) = (html.apart_from(price, status.at), html.apart_from(status.at, price))
  lines = notice.lines.map(index => @lines[index])
  sized = lines.first_where(line => not line.description.bags.is_empty()) else {
    is_apart = html.nodes[own].name == html.nodes[other].name
      or (own > other and @lines_in(other).any(line => not line.description.bags.is_empty()))
    return status.description.stock is :known(:out_of_stock)
      and is_apart
      and (is_item(html.nodes[own]) or lines.any(line => line.role is :heading(_)))
      and (own > other or not is_cell(html.nodes[own]))
  }

  @lines_in(html.nodes[own].parent).any(line => {
    is_alike = html.nodes[line.block].name == html.nodes[sized.block].name
    is_prices_own = if status.at > price {
      html.contains(other, line.at) or (is_alike and line.at < price)
    } else {
      is_alike and status.at < line.at < html.nodes[other].end
    }

    is_prices_own
      and not line.description.bags.is_empty()
      and line.block != @content.title
      and not lines.has(line)
  })
}

// Returns a layout in which each notice's line is an offer.
fn Layout.with_offers_for(self, notices: [Notice]) -> Layout {
  claim identical(result.content, @content)

  var layout = copy self
  for notice in notices {
    line = @lines[notice.line]
    var said = copy line.said()
    if said.bags.is_empty() or @is_statement(line) { said.name = [] }
    said.inherit(Description { bags: notice.said.bags })

    // An amount that made no offer by itself is now this offer's price.
    role: Role = if said.prices.is_empty() { :notice } else { :price }
    layout.lines[notice.line] = Wording { ..line, role, description: said }
  }

  layout.index_offers()
  layout
}

// Describes each notice as a price in its place would be.
fn Layout.unpriced_listings(self, notices: [Notice], priced: [Listing]) -> List<Listing> {
  claim every listing in result { listing.is_at_node_of(@content.html) }

  var listings = List<Listing>()
  for listing in @with_offers_for(notices).listings() {
    notice = notices.first_where(each => @lines[each.line].at == listing.at) else continue

    // A code from further away is that of whichever variant is selected.
    said = Description { ..listing.description, codes: notice.said.codes }
    is_implied = said.bags.is_empty()
    if is_implied or (said.lists_sizes() and said.is_label() and said.stock is :known(_)) {
      sizes = if is_implied { @implied_sizes(notice, said, priced) } else { copy said.bags }
      if sizes.is_empty() and @has_range and said.stock is :known(:out_of_stock) {
        listings.push(Listing { ..listing, description: said })
      }

      for bag in sizes {
        listings.push(Listing {
          ..listing,
          description: Description { ..said, bags: [bag] },
          origin: if is_implied { :implied } else { :wording },
        })
      }
    } else {
      listings.push(Listing { ..listing, description: said })
      for column in @other_columns(notice) {
        var spanned = Description { stock: copy said.stock }
        spanned.inherit(column)
        spanned.inherit(Description {
          bags: copy said.bags,
          grinds: copy said.grinds,
          terms: copy said.terms,
        })

        listings.push(Listing { ..listing, description: spanned, origin: :implied })
      }
    }
  }

  listings
}

// A bare "Sold out" is for each column of prices that its cell spans, or if none, for its whole
// row.
fn Layout.other_columns(self, notice: Notice) -> List<Description> {
  html = @content.html
  line = @lines[notice.line]
  cells = @cells_around(line.at)
  own = cells.first_where(cell => html.contains(cell.at, line.at)) else return []
  if line.said().names_variant() or line.said().stock is not :known(:out_of_stock) { return [] }

  is_for_row = not (@column_has_prices(cells, own)
    or @describe_column(cells, own).names_variant()
    or @price_count(html.nodes[own.at].parent) > 0)
  cells
    .filter(cell => {
      @price_count(cell.at) > 0
        and (is_for_row or (cell.columns.overlaps(own.columns) and cell.columns != own.columns))
    })
    .map(cell => @describe_column(cells, Cell { ..own, columns: cell.columns }))
}

// "Espresso, sold out" is for the price or the group of prices before it, or else the one after.
// If that's a range with no size, it's for all that the page names.
fn Layout.implied_sizes(self, notice: Notice, said: Description, priced: [Listing]) -> List<Bag> {
  is_clear = notice.said.names_variant() and said.variant().terms is not :unclear
  if not (is_clear and said.stock is :known(:out_of_stock)) { return [] }

  html = @content.html
  line = @lines[notice.line]
  prices = html.those_in(@owner_of(line), @prices)
  nearest = prices.last_where(at => at < line.at) else prices.first() else return @sizes_in_range()
  group = html.apart_from(line.at, nearest)
  sizes = priced
    .filter(price => html.contains(group, price.at))
    .filter_map(price => price.description.variant().bag)
  if sizes.is_empty() { @sizes_in_range() } else { sizes }
}

fn Layout.sizes_in_range(self) -> List<Bag> {
  if not @has_range { return [] }

  @lines.filter(line => line.role is not :prose).filter_map(line => line.said().variant().bag)
}
