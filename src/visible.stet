// Finds the offers that a page shows. Each price is described by the wording nearest to it: its own
// line, its card, its row and column, the headings and labels that lead up to it, and the labels
// that follow it.
part details, notices, range_lines, unpriced

import ./cart { can_add_to_cart }
import ./choices { priced_labels }
import ./description { Description, describe, describe_title, range_in }
import ./document { Document, Node, root }
import ./lines { Line, visible_lines }
import ./listing { Listing, NamedCard }
import ./offer { Availability, Ends, Range, normalize_code }
import ./panels { MainContent }
import ./rates { Rate, as_unit_prices, find_rates }
import ./tables { Cell, cells_in_row, cells_of, is_cell, is_table }
import ./variant { Bag, Variant }
import ./vocabulary { heads_other_amounts, is_number, terms_in }

// A line is a `notice` only while `unpriced_listings` reads it as a price in its place would be.
type Role = price | notice | heading(level: Int) | label | prose

type Wording {
  at: Int,
  block: Int,
  text: Text,
  parts: List<Int>,
  role: Role,
  description: Description,
  is_selected: Bool?,
  unchosen: Description? = none,  // All that a choice says, if it isn't the selected one.
  ends: Ends? = none,             // If its prices are a range.
}

fn Wording.said(self) -> read Description { @unchosen else @description }
fn Wording.is_offer(self) -> Bool { @role is :price | :notice }

type Layout {
  content: read MainContent,
  lines: List<Wording>,
  prices: List<Int> = [],  // The node of each line that's a price, in order.
  offers: List<Int> = [],  // The same, with any notices.
  tables: Map<Int, List<Cell>>,
  has_range: Bool = false,  // It may not be among `prices`.
}
  claim every line in @lines { @content.html.still_has(line.at) }

// This has to follow any change to which lines are offers.
fn Layout.index_offers(edit self) {
  @prices = @lines.filter_map(line => if line.role is :price { line.at } else { none })
  @offers = @lines.filter_map(line => if line.is_offer() { line.at } else { none })
}

// Each list is in the page's order.
pub data Visible { listings: List<Listing>, ranges: List<RangeLine> }

pub spec fn Visible.is_placed_in(self, html: Document) -> Bool {
  @listings.all(listing => listing.is_at_node_of(html))
    and @ranges.all(line => html.still_has(line.at))
}

pub fn read_visible(content: MainContent) -> Visible {
  claim result.is_placed_in(content.html)

  // A price's size may come from anywhere around it, so it takes a reading without the rates to
  // tell which of them follow another size's.
  lines = visible_lines(content.html)
  rates = find_rates(content.html, lines)
  found = read_lines(content, as_unit_prices(lines, rates))
  unit_prices = rates.filter(rate => {
    found.listings.any(listing => follows_other_size(rate, listing.at, listing.description))
      or found.ranges.any(line => follows_other_size(rate, line.at, line.as_price))
  })

  if unit_prices == rates { return found }

  read_lines(content, as_unit_prices(lines, unit_prices))
}

fn follows_other_size(rate: Rate, price: Int, said: Description) -> Bool {
  rate.earlier.has(price)
    and not said.prices.is_empty()
    and said.variant().differs_in_size(Variant { bag: rate.unit })
}

fn read_lines(content: MainContent, take visible: List<Line>) -> Visible {
  proved require every line in visible { content.html.still_has(line.at) }
  claim result.is_placed_in(content.html)

  seen = without_idle_menus(content.html, visible)
  plain = without_priced_choices(content.html, seen)
  lines = with_group_labels(content.html, plain).map(line => classify(content, line))
  cells = Map.of(content.html.find_all(is_table), at => (at, cells_of(content.html, at)))
  var layout = Layout { content, lines, tables: cells }
  layout.index_offers()
  layout.ignore_other_amounts()
  layout.ignore_details()
  ranges = layout.take_ranges()
  var listings = layout.all_listings().map(listing => {
    if ranges.any(range => range.at == listing.at) {
      as_wording_beside_range(listing)
    } else {
      listing
    }
  })

  listings.append(layout.stray_badges(listings))
  Visible { listings: listings.sorted_by(listing => listing.at), ranges }
}

// Takes out the amounts under a header such as "Per kg", unless they're all that their row has.
fn Layout.ignore_other_amounts(edit self) {
  html = @content.html
  others = @prices.filter(at => {
    cells = @cells_around(at)
    own = cells.first_where(cell => html.contains(cell.at, at)) else return false
    @price_count(html.nodes[own.at].parent) > 1 and cells.any(cell => {
      cell.is_in_header
        and cell.columns.overlaps(own.columns)
        and heads_other_amounts(html.text_in(cell.at))
    })
  })

  @lines.retain(line => not others.has(line.at))
  @index_offers()
}

// Passes `visit` the position of each offer's line, and the wording that leads up to it. That
// returns the position to go on from, past any lines that the offer has used up.
fn Layout.walk(self, visit: fn(Int, LeadIn) -> Int) {
  var lead_in = LeadIn {}, index = 0
  while index < @lines.size {
    line = @lines[index]
    lead_in.move_to(@content.html, line.at)
    if line.is_offer() {
      index = visit(index, lead_in)
      lead_in.follows_offer = true
    } else {
      if @leads_in(line) { lead_in.add(line, @owner_of(line)) }
      index += 1
    }
  }
}

// Returns a listing for each of `offers`.
fn Layout.listings(self) -> List<Listing> {
  claim every listing in result { listing.is_at_node_of(@content.html) }

  var listings = List<Listing>()
  @walk((index, lead_in) => {
    line = @lines[index]
    card = @card_of(line.at)
    var description = @describe_in_place(line, card)
    lead_in.describe(edit description, is_only_offer: @offers.size == 1)

    // After "$18 or subscribe", a "Subscribe" button or a menu of intervals is for that other way.
    if description.other_terms.has(:subscription(none)) {
      description.inherit(Description { terms: [:one_time] })
    }

    next = @describe_by_following(edit description, line, card)
    @describe_by_rest(edit description, card)
    if @is_lone_bare_price(line) { description.add(Description { bags: @selected().bags }) }
    listings.push(Listing { at: line.at, description, origin: :wording, card: @named_card(line) })
    next
  })

  listings
}

fn classify(content: MainContent, line: Line) -> Wording {
  claim result.at == line.at

  is_title = line.block == content.title
  var description = if is_title { describe_title(line.text) } else { describe(line.text) }
  if description.name == content.name { description.name = [] }
  if is_about_whole_coffee(description, content.name) { description.name = [] }
  ends = if description.prices.is_empty() { none } else { range_in(line.text) }
  if ends is not none and is_about_prices(description.name, content.name) { description.name = [] }
  role = role_of(content.html, line, description)

  // An amount that's no offer, as in "Pay $5 shipping, or subscribe", has no terms to keep apart.
  if role is not :price { description.terms = description.all_terms() }

  // A page's price is for the chosen size and terms, but for any of the grinds on its menu.
  var unchosen: Description? = none
  if role is not :price and line.is_selected == false {
    unchosen = description
    description = Description { grinds: description.grinds }
  }

  if description.name.has("newsletter") { description.terms = [] }
  if role is :prose and not description.bags.is_empty() and is_recipe(line.text) {
    description.bags = []
  }

  Wording {
    at: line.at,
    block: line.block,
    text: line.text,
    parts: line.parts,
    role,
    description,
    is_selected: line.is_selected,
    unchosen,
    ends: if role is :price { ends } else { none },
  }
}

// A menu of intervals has one selected even if the shopper isn't subscribing. So it doesn't count
// if some other choice on the page decides that.
fn without_idle_menus(html: Document, take lines: List<Line>) -> List<Line> {
  claim every line in result { (old lines).any(seen => seen.at == line.at) }

  has_other_choice = lines.any(line => {
    line.is_selected is not none
      and not describe(line.text).all_terms().is_empty()
      and not is_interval_option(html, line)
  })

  if not has_other_choice { return lines }

  lines.filter_map(line => {
    if not is_interval_option(html, line) { return line }
    if describe(line.text).stock is :unstated { return none }

    Line { ..line, is_selected: false }
  })
}

fn is_interval_option(html: Document, line: Line) -> Bool {
  if html.nodes[line.block].name != "option" or describe(line.text).terms.is_empty() {
    return false
  }

  menu = describe(html.spaced_text_in(html.nodes[line.block].parent))
  menu.prices.is_empty() and not menu.terms.has(:one_time)
}

// Where each radio button has its own price, its label describes that, chosen or not.
fn without_priced_choices(html: Document, take lines: List<Line>) -> List<Line> {
  claim every line in result { (old lines).any(seen => seen.at == line.at) }

  if lines.all(line => line.is_selected is none) { return lines }

  prices = lines.filter(line => role_of(html, line, describe(line.text)) is :price)
  stocks = lines.filter(line => describe(line.text).stock.is_stated())
  labels = priced_labels(html, prices.map(line => line.at), stocks.map(line => line.at))
  for edit line in lines {
    if labels.any(label => html.contains(label, line.at)) { line.is_selected = none }
  }

  lines
}

// In a menu with no prices, a group's label is part of each of its options. As a heading, it would
// describe the page's price whether or not one of them is chosen.
fn with_group_labels(html: Document, take lines: List<Line>) -> List<Line> {
  claim every line in result { (old lines).any(seen => seen.at == line.at) }

  groups = html.find_all(node => node.name == "optgroup").filter(at => {
    said = describe(html.nodes[at].attribute("label"))
    (said.names_variant() or said.stock.is_stated())
      and said.prices.is_empty()
      and describe(html.spaced_text_in(html.nodes[at].parent)).prices.is_empty()
  })

  lines.retain(line => not groups.has(line.at))
  for edit line in lines {
    group = html.nodes[line.block].parent
    if groups.has(group) {
      line.text = "{html.nodes[group].attribute("label")} / {line.text}"
    }
  }

  lines
}

fn role_of(html: Document, line: Line, said: Description) -> Role {
  block = html.nodes[line.block]
  elements = [html.nodes[line.at].parent, line.block]
  if not said.prices.is_empty() {
    is_offer = said.is_label()
      or not (said.bags.is_empty() and said.codes.is_empty())
      or block.name is "td" | "dd" | "option"
      or (block.name is "li" | "label"
        and not (said.grinds.is_empty() and said.all_terms().is_empty()))
      or elements.any(at => html.nodes[at].is_marked(["price"]))
    if is_offer { return :price }
  }

  if block.heading_level() is some(level) { return :heading(level) }
  if block.name is "legend" | "caption" | "optgroup" | "summary" | "dt" { return :heading(7) }
  if is_cell(block) and cells_in_row(html, block.parent).size == 1 { return :heading(8) }

  is_label = said.is_label()
    or line.text.ends_with(":")
    or elements.any(at => html.nodes[at].is_marked(["stock", "availability"]))
  if is_label { :label } else { :prose }
}

fn Layout.price_count(self, element: Int) -> Int { @content.html.those_in(element, @prices).size }
fn Layout.offer_count(self, element: Int) -> Int { @content.html.those_in(element, @offers).size }

// An offer's card is the largest node around it that has no other offer, and not the page's title.
// It's no larger than a table's cell.
fn Layout.card_of(self, offer: Int) -> Int {
  var card = offer
  while not is_cell(@content.html.nodes[card]) {
    parent = @content.html.nodes[card].parent
    if parent == root or @offer_count(parent) > 1 or @content.holds_title(parent) { break }

    card = parent
  }

  card
}

// Returns the largest node around a line that has no offer.
fn Layout.branch_of(self, line: Wording) -> Int {
  var branch = line.at
  loop {
    parent = @content.html.nodes[branch].parent
    if parent == root or @offer_count(parent) > 0 { return branch }

    branch = parent
  }
}

// Returns the smallest node around a line that has an offer.
fn Layout.owner_of(self, line: Wording) -> Int {
  if @offer_count(line.at) > 0 { line.at } else { @content.html.nodes[@branch_of(line)].parent }
}

fn Layout.lines_in(self, element: Int) -> [Wording] {
  @lines[@lines.partition_point(line => line.at < element)..@first_line_after(element)]
}

fn Layout.first_line_after(self, element: Int) -> Int {
  end = @content.html.nodes[element].end
  @lines.partition_point(line => line.at < end)
}

// Returns the smallest element around an offer that has headings of its own, if they name another
// coffee and not this one.
fn Layout.named_card(self, offer: Wording) -> NamedCard? {
  html = @content.html
  var card = html.nodes[offer.at].parent
  while card != root and not @content.holds_title(card) {
    headings = @lines_in(card).filter(line => {
      line.role is :heading(1..=6)
        and (line.at < offer.at or @offer_count(card) == 1)
        and @owner_of(line) == card
        and @leads_in(line)
    })

    if not headings.is_empty() {
      // A heading after the offer is the card's only if there's none before it.
      own = headings.filter(line => line == headings[0] or line.at < offer.at)
      is_ours = own.any(line => describe(line.text).name == @content.name)
      is_named = own.any(line => @content.heads_another_coffee(line.text))
      return if is_named and not is_ours { NamedCard { at: card } } else { none }
    }

    card = html.nodes[card].parent
  }

  none
}

// Returns the cells of the table that a node is in, if it's in one.
fn Layout.cells_around(self, at: Int) -> [Cell] {
  element = @content.html.closest(at, is_table) else return []
  @tables.get(element) else panic("every table is listed")
}

// Works outward from a price through its card and then its table, so that nearer labels win.
fn Layout.describe_in_place(self, price: Wording, card: Int) -> Description {
  var description = price.description, element = price.at
  while element != card {
    element = @content.html.nodes[element].parent
    var labels = Description {}
    for line in @lines_in(element) {
      is_late_invitation = line.at > price.at and line.is_invitation()
      if line.role is :label | :heading(_) and not is_late_invitation {
        labels.add(line.description)
      }
    }

    labels.add(@describe_attributes(element))
    description.inherit(labels)
  }

  @describe_by_table(edit description, price.at)
  description
}

fn Layout.describe_attributes(self, element: Int) -> Description {
  code = @content.html.nodes[element].attribute("data-sku")
  if code.is_blank() { Description {} } else { Description { codes: [normalize_code(code)] } }
}

// Adds what the unpriced cells of a price's row say, and then the headers of its column.
fn Layout.describe_by_table(self, edit description: Description, price: Int) {
  html = @content.html
  cells = @cells_around(price)
  own = cells.first_where(cell => html.contains(cell.at, price)) else return
  column = @describe_column(cells, own)

  var row = @describe_attributes(html.nodes[own.at].parent)
  for cell in cells.filter(cell => cell.rows.overlaps(own.rows)) {
    // "Sold out" in a column of prices, or in another variant's, isn't about the whole row.
    if @column_has_prices(cells, cell) { continue }

    variant = @describe_column(cells, cell).variant()
    if variant == Variant {} or variant == column.variant() {
      for line in @lines_in(cell.at) {
        said = line.description
        row.add(if line.is_offer() { Description { bags: said.bags } } else { said })
      }
    }
  }

  description.inherit(row)
  description.inherit(column)
}

fn Layout.column_has_prices(self, cells: [Cell], own: Cell) -> Bool {
  cells.any(other => other.columns.overlaps(own.columns) and @price_count(other.at) > 0)
}

fn Layout.describe_column(self, cells: [Cell], own: Cell) -> Description {
  var headers = Description {}
  for cell in reverse cells {
    is_above = cell.rows.end <= own.rows.start and cell.columns.overlaps(own.columns)
    if is_above and cell.is_in_header and @is_header_row(@content.html.nodes[cell.at].parent) {
      for line in @lines_in(cell.at) { headers.inherit(line.description) }
    }
  }

  Description { ..headers, stock: :unstated }
}

// A row with one cell is read as a heading instead, which lasts only until the next such row.
fn Layout.is_header_row(self, row: Int) -> Bool {
  @price_count(row) == 0 and cells_in_row(@content.html, row).size > 1
}

// A bare "Subscribe" after a price may describe that price, or advertise a different one.
fn Wording.is_invitation(self) -> Bool { @description.terms is [:subscription(none)] }

fn Wording.as_afterthought(self) -> Description {
  if @is_invitation() { Description { ..@description, terms: [:unclear] } } else { @description }
}

// Takes the labels after a card, up to those that introduce the next price, and returns the
// position of the first line that it leaves.
fn Layout.describe_by_following(
  self,
  edit description: Description,
  price: Wording,
  card: Int,
) -> Int {
  first = @first_line_after(card)
  following = @lines[first..]
  parent = @content.html.nodes[card].parent
  size = following.find_where(line => {
    line.is_offer() or line.role is :heading(_) or @owner_of(line) != parent
  }) else following.size

  // Labels just before a heading can't be introducing the price that's under it.
  leads_to_price = following.get(size) is some(next)
    and @content.html.contains(parent, next.at)
    and (next.is_offer() or @owner_of(next) != parent)

  needs_size = price.ends is none or @has_sizes_after_prices(card)
  var labels = Description {}, used = 0
  for line in following[..size] {
    said = line.description
    if line.role is :label and not @is_self_contained(line) {
      has_size = not (description.bags.is_empty() and labels.bags.is_empty())
      is_new_variant = not (said.grinds.is_empty() and said.terms.is_empty())
        or ((has_size or not needs_size) and not said.bags.is_empty())
      if leads_to_price and is_new_variant { break }

      labels.add(line.as_afterthought())
    }

    used += 1
  }

  description.inherit_nearby(labels)
  first + used
}

fn Layout.selected(self) -> Description {
  var selected = Description {}
  for line in @lines {
    if line.is_selected == true and not line.is_offer() { selected.add(line.description) }
  }

  selected
}

// Such a price changes with the chosen size. If a title or a label gives it another, it has both,
// and so isn't compared.
fn Layout.is_lone_bare_price(self, line: Wording) -> Bool {
  @prices == [line.at] and line.description.bags.is_empty()
}

// The last resorts are the page's selected choices, its title, and whatever else is in the card.
fn Layout.describe_by_rest(self, edit description: Description, card: Int) {
  selected = @selected()
  description.inherit(Description { bags: selected.bags, terms: selected.terms })
  if @content.title is some(title) {
    for line in @lines_in(title) { description.inherit_nearby(line.description) }
  }

  for line in @lines_in(card) {
    var said = line.as_afterthought()
    if line.is_invitation() and description.terms is [:one_time] { said.stock = :unstated }
    description.inherit_nearby(said)
  }
}

// A table's cell describes only its row or column, and an item such as "1 kg, sold out" among
// priced ones is a variant of its own.
fn Layout.is_self_contained(self, line: Wording) -> Bool {
  said = line.description
  match @content.html.nodes[@branch_of(line)].name[..] {
    "td" | "th" | "tr" | "thead" | "tbody" => line.role is :label
    "li" | "option" => not (said.bags.is_empty() and said.stock is :unstated)
    else => false
  }
}

// Whether a line describes the offers that follow it. A heading doesn't reach past its own section.
fn Layout.leads_in(self, line: Wording) -> Bool {
  if line.role is :prose or @is_self_contained(line) { return false }
  if line.role is :label | :heading(1) { return true }

  section = @content.html.closest(line.at, node => {
    node.name is "section" | "article" | "aside" | "details"
  })

  @offer_count(section else root) > 0
}

// The headings and labels that are in force at some point in a page, from the outermost in.
type LeadIn { steps: List<Step> = [], follows_offer: Bool = false }

// A heading, or a run of labels. It's in force until the end of the node `owner`.
type Step {
  heading_level: Int?,
  description: Description,
  owner: Int,
  is_under_heading: Bool = false,
}

fn LeadIn.move_to(edit self, html: Document, at: Int) {
  while @steps.last() is some(step) and not html.contains(step.owner, at) { _ = @steps.pop() }
}

fn LeadIn.add(edit self, line: Wording, owner: Int) {
  if line.role is :heading(level) {
    // A heading ends the section before it, but one in a card doesn't end the section around it.
    ended = @steps.find_where(step => {
      level == 1 or (step.owner == owner and step.heading_level is some(other) and other >= level)
    })

    @steps.truncate(ended else @steps.size)
    @steps.push(Step { heading_level: level, description: line.description, owner })
  } else if not @follows_offer
      and edit @steps.last() is some(run)
      and run.heading_level is none
      and run.owner == owner {
    run.description.add(line.description)
  } else {
    is_under_heading = not @follows_offer and @steps.last()?.heading_level is some(2..=8)
    @steps.push(Step {
      heading_level: none,
      description: line.description,
      owner,
      is_under_heading,
    })
  }

  @follows_offer = false
}

fn LeadIn.describe(self, edit description: Description, is_only_offer: Bool) {
  own_codes = description.codes
  for at, step in reverse @steps {
    // "Sold out" just under a heading is about that heading's size and terms.
    var said = copy step.description
    if step.is_under_heading and said.stock.is_stated() {
      heading = @steps[at - 1].description
      said.inherit(Description { bags: copy heading.bags, terms: copy heading.terms })
    }

    description.inherit_nearby(said)
  }

  // A code above several prices is just that of whichever variant is selected.
  if not is_only_offer { description.codes = own_codes }
}
