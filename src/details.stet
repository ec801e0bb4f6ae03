// Finds the details, such as "Roast: Medium" or "Best for: Filter", whose value sounds like a grind
// but only describes the coffee.
part of visible

const topics: [Str] = [
  "roast", "body", "acidity", "strength", "intensity", "sweetness", "brewing", "best for",
]

fn has_topic(text: Str) -> Bool {
  lower = text.lower_ascii()
  topics.any(topic => lower.contains(topic))
}

// "Roast level" is a name. "Light roast" and "Roasted to order" have their value in them already.
fn is_bare_name(text: Str, coffee: [Text]) -> Bool {
  if not has_topic(text) or text.words().count() > 5 or text.ends_with(".") { return false }
  if describe(text).name == coffee { return false }

  terms_in(text).all(term => match term {
    :word(word) => not (is_number(word) or is_telling(word))
    :filler(_) | :pause => true
    else => false
  })
}

fn is_telling(word: Str) -> Bool {
  word is "light" | "dark" | "omni" | "french" | "italian" | "full" | "bright" | "mild" | "low"
    | "high" | "fresh" | "freshly" | "hand" | "regularly" | "we" | "is" | "to" | "in" | "by"
}

// Whether a line begins the detail that does give the grind.
fn asks_for_grind(text: Str) -> Bool {
  name = text.cut(':').0
  name.lower_ascii().contains("grind") and describe(name).grinds.is_empty()
}

// Whether a sentence's weights are of what goes into a cup.
fn is_recipe(text: Str) -> Bool {
  terms = terms_in(text)
  terms.any(term => term is :word("brew" | "brewing" | "dose" | "water" | "recipe" | "ratio"))
    and not terms.any(term => term is :filler("bag" | "bags") | :availability(_))
}

// Takes the grinds out of the values of details, and a roasting schedule's interval and a recipe's
// weights. A price's own line and row are left as they are.
fn Layout.ignore_details(edit self) {
  for index in 0..@lines.size {
    line = @lines[index]
    if line.role is :price or not has_topic(line.text) or line.block == @content.title { continue }

    (rest, awaits_value) = split_details(line.text, @content.name)
    is_name = awaits_value or @is_marked_as_name(line)
    values = if is_name { @value_after(index) + @values_below(line) } else { [] }
    kept = describe(rest).grinds
    @lines[index].description.grinds.retain(grind => kept.has(grind))
    name = describe(line.text).name
    for edit other in @lines {
      if other.role is :price or not values.has(other.at) { continue }

      other.description.grinds = []
      if name is ["roasting" | "roasted"] | ["roast" | "roasting", "schedule"] {
        other.description.terms.retain(terms => terms is not :subscription(some(_)))
      }

      if name is ["brewing"] { other.description.bags = [] }
    }
  }
}

// Returns a line without its details, and whether it ends with the name of one.
fn split_details(text: Str, coffee: [Text]) -> (Text, Bool) {
  var marked = text.replace(":", ":|")
  for separator in [";", "·", "•", " - ", "–", "—"] { marked = marked.replace(separator, "|") }

  var rest = "", awaits_value = false, is_value = false
  for piece in marked.split('|').map(part => part.trim()).filter(part => not part.is_empty()) {
    is_value = awaits_value
      or begins_with_name(piece, coffee)
      or (is_value and terms_in(piece) is [:method(_, _)])
    if not is_value { rest.add("{piece} | ") }

    // A value may run into the next name, as in "Roast: Medium, Body: Full".
    name = piece.cut_last(',').1 else piece
    awaits_value = if piece.ends_with(":") {
      has_topic(name) and not (awaits_value and name.lower_ascii().ends_with("grind:"))
    } else {
      not awaits_value and is_bare_name(name, coffee)
    }
  }

  (rest, awaits_value)
}

// As in "Best for espresso or filter", where nothing sets the name apart.
fn begins_with_name(text: Str, coffee: [Text]) -> Bool {
  words = text.cut(',').0.words().list()
  size = words.find_where(word => not describe(word).grinds.is_empty()) else return false
  is_bare_name(words[..size].join(" "), coffee)
}

fn Layout.is_marked_as_name(self, line: Wording) -> Bool {
  block = @content.html.nodes[line.block]
  begins_row = is_cell(block)
    and cells_in_row(@content.html, block.parent) is [first, _, ..]
    and first == line.block
  (begins_row or block.name is "th" | "dt") and line.description.bags.is_empty()
}

// Whether an element has a price, or else a size and its stock.
fn Layout.has_lines_of_offer(self, element: Int) -> Bool {
  lines = @lines_in(element)
  @price_count(element) > 0
    or (lines.any(line => not line.description.bags.is_empty())
      and lines.any(line => line.description.stock.is_stated()))
}

// Returns the lines of the element that follows a name, and of any more values after that.
fn Layout.value_after(self, index: Int) -> List<Int> {
  html = @content.html
  next = @lines.get(index + 1) else return []
  name = html.apart_from(next.at, @lines[index].at)
  first = html.apart_from(name, next.at)
  parent = html.nodes[name].parent
  if @lines_in(name).size > 1 or (is_cell(html.nodes[name]) and @describes_offers(name, first)) {
    return []
  }

  if @has_lines_of_offer(first) {
    return if next.role is :heading(_) { [] } else { [next.at] }
  }

  tag = html.nodes[first].name
  may_repeat = tag is "td" | "dd" | "label" | "button"
    or (tag != html.nodes[name].name and not @has_lines_of_offer(parent))
  var values = List<Int>()
  for line in @lines[index + 1..] {
    value = html.apart_from(name, line.at)
    is_repeat = may_repeat and html.nodes[value].parent == parent and html.nodes[value].name == tag
    if not (value == first or is_repeat)
        or @has_lines_of_offer(value)
        or asks_for_grind(line.text) {
      break
    }

    values.push(line.at)
  }

  values
}

// Two cells aren't a name and a value if they're in an offer's row, or head the columns of prices.
fn Layout.describes_offers(self, name: Int, value: Int) -> Bool {
  html = @content.html
  row = html.nodes[name].parent
  are_headers = html.nodes[value].name == "th" or cells_in_row(html, row).first() != name
  @has_lines_of_offer(row)
    or (are_headers and @price_count(html.closest(row, is_table) else row) > 0)
}

// Returns the lines in the column that a name heads, if it heads one.
fn Layout.values_below(self, name: Wording) -> List<Int> {
  html = @content.html
  cells = @cells_around(name.at)
  header =
    cells.first_where(cell => cell.is_in_header and html.contains(cell.at, name.at)) else return []
  values = cells.filter(cell => {
    row = html.nodes[cell.at].parent
    cell.rows.start >= header.rows.end
      and cell.columns.overlaps(header.columns)
      and not (@has_lines_of_offer(row) or @lines_in(row).any(line => asks_for_grind(line.text)))
  })

  values.flat_map(cell => @lines_in(cell.at).map(line => line.at))
}
