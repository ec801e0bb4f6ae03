// Finds the notices on a page: wording such as "1kg, sold out", which gives a variant's stock in a
// part of the page that has no price.
part of visible

// `line` has the stock wording. It and `lines` are positions in the layout's lines.
type Notice { line: Int, lines: List<Int>, said: Description }

fn Layout.notices(self) -> List<Notice> {
  var notices = List<Notice>()
  for index, line in @lines {
    stock = line.said().stock
    if stock is :unstated or line.role is :price or line.block == @content.title { continue }

    is_repeat = not line.said().names_variant()
      and notices.last() is some(last)
      and last.lines.has(index)
      and @lines[last.line].said().stock == stock
    if not is_repeat and @notice_at(index) is some(notice) { notices.push(notice) }
  }

  notices
}

fn is_item(node: Node) -> Bool { node.name == "li" or is_choice(node) or is_cell(node) }

fn is_choice(node: Node) -> Bool { node.name is "option" | "label" | "button" }

fn Layout.notice_at(self, index: Int) -> Notice? {
  html = @content.html
  line = @lines[index]
  in_item = html.closest(line.at, is_item) is some(item) and @price_count(item) == 0
  is_caption =
    is_short(line.text) and (line.role is not :prose or html.nodes[line.block].name != "p")
  if not (in_item or line.role is :label or is_caption or @is_statement(line)) { return none }

  // An element around an earlier badge has been tried for that one, which saves time on deep pages.
  badge = @lines[..index].last_where(other => {
    other.role is :label and other.said() == line.said() and not other.said().names_variant()
  })

  var element = line.block, found: Int? = none
  while element != root and @is_one_variant(element, line) {
    if is_cell(html.nodes[element]) { return @notice_in_cell(index, element) }

    if badge is some(earlier) and html.contains(element, earlier.at) { break }

    if @names_variant(element, line) {
      found = element
      if is_item(html.nodes[element]) { break }
    }

    element = html.nodes[element].parent
  }

  var lines = if found is some(card) { @lines_about(card, line) } else { @run_around(index) }
  if not in_item and @is_before_bare_price(lines) { return none }

  var said = @combine(lines)
  if found is some(card) { said.add(@describe_attributes(card)) }
  @under_headings(Notice { line: index, lines, said })
}

// Adds the headings that are a notice's alone. It has to name a variant, if there's a price that it
// could otherwise be about.
fn Layout.under_headings(self, take notice: Notice) -> Notice? {
  for heading in @headings_over(notice.lines[0]) {
    notice.said.inherit(@lines[heading].description)
    notice.lines.push_unique(heading)
  }

  is_alone = @prices.is_empty() and (not @has_range or @is_surely_sold_out(@lines[notice.line]))
  if notice.said.names_variant() or is_alone { notice } else { none }
}

// A range has no stock of its own, so such a line beside one would otherwise be lost.
fn Layout.is_surely_sold_out(self, line: Wording) -> Bool {
  line.said().stock.may_be(:out_of_stock)
    and not (@is_marked_as_badge(line) and can_add_to_cart(@content.html))
}

fn is_short(text: Str) -> Bool { text.words().count() <= 6 and not text.ends_with(".") }

// "1kg is sold out" and "Sold out until May" are about today, but "1kg sold out last year" isn't.
fn Layout.is_statement(self, line: Wording) -> Bool {
  terms = terms_in(line.text).filter(term => term is not :filler(_))
  at = terms.find_where(term => term is :availability(_)) else return line.said().is_label()
  is_plain = terms[..at].all(term => {
    :word(word) = term else return true
    is_plain_word(word, @content.name)
  })

  is_plain
    and (terms.any(term => term is :word("is" | "are" | "currently" | "until"))
      or terms.get(at + 1) is not some(:word(_)))
}

fn is_plain_word(word: Str, coffee: [Text]) -> Bool {
  coffee.has(word)
    or word is "is" | "are" | "currently" | "temporarily" | "sorry" | "unfortunately" | "our"
      | "this" | "product" | "item" | "moment"
}

// "Sorry, this coffee is sold out" says no more than the label "Sold out".
fn is_about_whole_coffee(said: Description, coffee: [Text]) -> Bool {
  said.stock.is_stated()
    and not said.names_variant()
    and said.name.all(word => is_plain_word(word, coffee))
}

// Returns the lines of an element that may say what `status` is about, so not its menus or tables.
fn Layout.lines_about(self, element: Int, status: Wording) -> List<Int> {
  html = @content.html
  inside = @lines_in(element)
  choices = Set.of(inside.filter(line => line.is_selected is not none).map(line => {
    html.closest(line.at, node => node.name is "label" | "option")
  }))

  cell = html.closest(status.at, is_cell)
  about = inside.filter(line => {
    line.at == status.at
      or ((line.is_selected is none or choices.size == 1)
        and (line.role is not :prose or is_short(line.text))
        and html.closest(line.at, is_cell) == cell)
  })

  about.map(line => @lines.partition_point(other => other.at < line.at))
}

fn Layout.combine(self, lines: [Int]) -> Description {
  var said = Description {}
  for index in lines { said.add(@lines[index].said()) }
  said
}

// Whether an element has no price, and speaks of no variant but the one that `status` is about.
fn Layout.is_one_variant(self, element: Int, status: Wording) -> Bool {
  if @price_count(element) > 0 or @content.holds_title(element) { return false }

  lines = @lines_about(element, status)
  said = @combine(lines)
  naming = lines.filter(index => @lines[index].said().names_variant())
  stating = lines.filter(index => @lines[index].said().stock.is_stated())
  alternates =
    stating.size > 1 and naming is [first, .., last] and stating.any(index => first <= index < last)
  (said.variant().bag is not none or said.bags == status.said().bags)
    and said.stock == status.said().stock
    and not alternates
}

// A grind or "Subscribe" that's merely near a "Sold out" button doesn't make a card of the two.
fn Layout.names_variant(self, element: Int, status: Wording) -> Bool {
  @lines_about(element, status).any(index => {
    line = @lines[index]
    is_telling =
      line.at == status.at or line.role is :heading(_) or is_item(@content.html.nodes[element])
    if is_telling { line.said().names_variant() } else { not line.said().bags.is_empty() }
  })
}

// Where no element sets a variant apart, its wording runs from its size to the labels after its
// stock.
fn Layout.run_around(self, index: Int) -> List<Int> {
  var first = index, end = index + 1
  while first > 0 and @combine([index, first]).bags.is_empty() and @is_beside(first - 1, index) {
    ends_picker = first >= 2
      and @lines[first - 2..first].all(line => is_choice(@content.html.nodes[line.block]))
    if ends_picker or @lines[first - 1].said().stock.is_stated() { break }

    first -= 1
  }

  is_named = @lines[first].role is :label and not @lines[first].said().bags.is_empty()
  if not is_named and @headings_over(index).is_empty() { first = index }

  while end < @lines.size and @is_beside(end, index) and not @lines[end].said().names_variant() {
    end += 1
  }

  var run = List<Int>()
  for at in first..end {
    if at == index or @lines[at].role is :label { run.push(at) }
  }

  run
}

// Whether a line is a label or prose, and isn't part of a menu or of some element apart from
// `other`.
fn Layout.is_beside(self, index: Int, other: Int) -> Bool {
  line = @lines[index]
  line.role is :label | :prose
    and line.is_selected is none
    and @lines_in(@content.html.apart_from(@lines[other].at, line.at)).size == 1
}

// In "1kg", "Sold out", "$55", the first two lines only introduce the price.
fn Layout.is_before_bare_price(self, lines: [Int]) -> Bool {
  last = lines.last() else panic("a notice has its own line")
  price = @lines.get(last + 1) else return false
  html = @content.html
  price.role is :price
    and not price.description.names_variant()
    and @lines_in(html.apart_from(@lines[last].at, price.at)).size == 1
    and @lines_in(html.apart_from(price.at, @lines[last].at)).size == 1
}

// Returns the headings that name a variant for a line and for no price, from the nearest out.
fn Layout.headings_over(self, index: Int) -> List<Int> {
  html = @content.html
  var headings = List<Int>()
  for at in reverse 0..index {
    line = @lines[at]
    if line.role is :price or line.block == @content.title { break }
    if not line.description.names_variant() or line.is_selected is not none { continue }

    branch = @branch_of(line)
    is_in_branch = html.contains(branch, @lines[index].at)
    if line.role is :heading(level) and (is_in_branch or @lines_in(branch).size == 1) {
      scope = if is_in_branch { branch } else { @owner_of(line) }
      rest = @lines[at + 1..]
      size = rest.find_where(next => {
        is_badge = next.said().stock.is_stated() and not next.said().names_variant()
        not html.contains(scope, next.at)
          or (next.role is :heading(other) and other <= level and not is_badge)
      }) else rest.size

      if index <= at + size and rest[..size].all(next => next.role is not :price) {
        headings.push(at)
      }
    } else if is_in_branch and line.role is :label and not is_choice(html.nodes[line.block]) {
      // A size among others on a picker says nothing about a bare "Sold out" after them.
      is_clear = line.description.is_just_terms() or @lines[index].said().names_variant()
      if is_clear and line.description.stock is :unstated { headings.push(at) }
    }
  }

  headings
}

fn Layout.notice_in_cell(self, index: Int, element: Int) -> Notice? {
  html = @content.html
  line = @lines[index]
  cells = @cells_around(element)
  cell = try cells.first_where(other => other.at == element)
  row = html.nodes[element].parent
  var lines = @lines_about(element, line), said = @combine(lines)

  // A column of stock just describes each row's price, and its header may be "In stock".
  is_for_row = not (said.names_variant()
    or @describe_column(cells, cell).names_variant()
    or @column_has_prices(cells, cell))
  is_header = cell.is_in_header
    and @is_header_row(row)
    and @lines_in(row).all(other => other.description.bags.is_empty())
  if (is_for_row and @price_count(row) > 0) or (is_header and not said.names_variant()) {
    return none
  }

  @describe_by_table(edit said, line.at)

  // A table with no price leads up to the prices that follow it, as any other wording does.
  if cells.all(other => @price_count(other.at) == 0) {
    for other in cells {
      is_header_of_column = other.is_in_header and other.columns.overlaps(cell.columns)
      if other.rows.overlaps(cell.rows) or is_header_of_column {
        lines += @lines_about(other.at, @lines_in(other.at).first() else continue)
          .filter(at => @lines[at].description.stock is :unstated)
      }
    }
  }

  @under_headings(Notice { line: index, lines, said })
}
