// The text that a shopper sees on a page, line by line. Style sheets and scripts aren't run.
import unicode
import ./description { describe }
import ./document { Document, Node, is_block, root }
import ./listing { is_read_for_offers }
import ./vocabulary { terms_in, words_of }

pub data Line {
  at: Int,     // The node where the line's text begins.
  block: Int,  // The nearest element that sets the line apart.
  text: Text,
  parts: List<Int>,    // Each node that some of the text came from.
  is_selected: Bool?,  // This is none unless the line is one of a set of choices.
}

pub fn visible_lines(html: Document, element: Int = root) -> List<Line> {
  claim every line in result {
    html.still_has(line.at) and is_read_for_offers(html.nodes[line.at])
  }

  choices = find_choices(html)
  var lines = List<Line>(), sign_ups = List<Int>(), continues = false, at = element
  while at < html.nodes[element].end {
    node = html.nodes[at]
    if html.is_erased(at) or is_unseen(node) or is_site_furniture(html, at) {
      at = node.end
      continue
    }

    if sets_line_apart(node) { continues = false }
    written = if node.name == "optgroup" { node.attribute("label") } else { node.text[..] }
    text = if written.is_empty() { "" } else { words_of(written).join(" ") }
    if not text.is_empty() {
      block = html.closest(at, sets_line_apart) else root
      if continues and edit lines.last() is some(line) and line.block == block {
        line.text.add(separator(html, line, at) + text)
        line.parts.push(at)
      } else {
        lines.push(Line { at, block, text, parts: [at], is_selected: choices.get(block) })
      }

      continues = true
    }

    if is_sign_up(html, at) { sign_ups.push(at) }

    at += 1
  }

  idle = Set.of(sign_ups.flat_map(form => idle_lines(html, form, lines)))
  lines.retain(line => not idle.has(line.at))
  lines
}

fn sets_line_apart(node: Node) -> Bool {
  is_block(node.name) or node.name is "br" | "button" | "label" | "optgroup" | "option"
}

// Neighboring elements are read as separate words, unless they split a price at its cents.
fn separator(html: Document, line: Line, next: Int) -> Text {
  after = unicode.trim(html.nodes[next].text)
  match (line.text.bytes, after.bytes) {
    ([.., '0'..='9'], ['.' | ','] | ['.' | ',', '0'..='9', ..]) => ""
    ([.., '0'..='9', '.' | ','], ['0'..='9', ..])
      if is_in_cents(html, line, next) or touches_point(html, next) => ""
    ([.., '0'..='9'], ['0'..='9', '0'..='9']) if is_in_cents(html, line, next) => "."
    else => " "
  }
}

fn is_in_cents(html: Document, line: Line, at: Int) -> Bool {
  marks = ["cents", "fraction", "decimal", "decimals"]
  html.closest(at, node => node.name == "sup" or node.is_marked(marks)) is some(element)
    and element > line.at
}

fn touches_point(html: Document, at: Int) -> Bool {
  before = html.nodes[..at].last_where(node => not node.text.is_empty()) else return false
  before.text.bytes is [.., '.' | ','] and html.nodes[at].text.bytes is ['0'..='9', ..]
}

pub fn is_unseen(node: Node) -> Bool { is_hidden(node) or is_struck_out(node) }

fn is_hidden(node: Node) -> Bool {
  classes = node.attribute("class")
  node.name is "head" | "title" | "script" | "style" | "template" | "noscript" | "svg"
    or node.attributes.has("hidden")
    or (node.name == "dialog" and not node.attributes.has("open"))
    or classes.words().any(name => name is "hide" | "d-none")
    or (classes.words().has("hidden") and not classes.words().any(shows_on_wide_screens))
    or (node.name == "span"
      and node.is_marked(["visually hidden", "sr only", "screen reader text"]))
    or has_style(node, "display:none")
    or has_style(node, "visibility:hidden")
}

fn shows_on_wide_screens(class: Str) -> Bool {
  (screen, display) = class.cut(':')
  screen is "sm" | "md" | "lg" | "xl"
    and display is some("block" | "flex" | "grid" | "inline" | "inline-block")
}

pub fn is_struck_out(node: Node) -> Bool {
  node.name is "del" | "s" | "strike"
    or has_style(node, "line-through")
    or node.is_marked(["line through", "compare at", "old price", "was price"])
}

fn has_style(node: Node, style: Str) -> Bool {
  node.attribute("style").lower_ascii().replace(" ", "").contains(style)
}

// Whether a shopper can see an "Add to cart" button that isn't disabled.
pub fn can_add_to_cart(html: Document) -> Bool {
  html.find_all(is_button).any(at => {
    button = html.nodes[at]
    label = if button.name == "input" { button.attribute("value") } else { html.spaced_text_in(at) }
    terms_in(label).any(term => term is :filler("add to cart"))
      and html.closest(at, node => is_hidden(node) or is_disabled_control(node)) is none
  })
}

fn is_button(node: Node) -> Bool {
  node.name == "button" or (node.name == "input" and node.attribute("type") is "submit" | "button")
}

fn is_disabled_control(node: Node) -> Bool {
  (is_button(node) or node.name == "fieldset")
    and (node.attributes.has("disabled") or node.attribute("aria-disabled") == "true")
}

// A menu's or a newsletter form's "Subscribe" says nothing about the prices near it.
fn is_site_furniture(html: Document, at: Int) -> Bool {
  match html.nodes[at].name[..] {
    "nav" => true
    "header" | "footer" => {
      is_site_wide(html, at)
        and not html.nodes[at..html.nodes[at].end].any(node => node.name == "h1")
    }
    "form" => is_sign_up(html, at) and not says_sold_out(html.spaced_text_in(at))
    else => false
  }
}

// Whether an element is a form that asks for an email address, and has no size or price in it.
fn is_sign_up(html: Document, at: Int) -> Bool {
  html.nodes[at].name == "form"
    and html.nodes[at..html.nodes[at].end].any(node => node.attribute("type") == "email")
    and not html.text_in(at).bytes.any(byte => byte.is_digit())
}

// "Notify me when back in stock" only hints at that, and a theme may show it for any bag.
fn says_sold_out(text: Str) -> Bool {
  describe(text.lower_ascii().replace("when", "")).stock.may_be(:out_of_stock)
}

// Returns the node of each line in such a form that neither says "Sold out" nor could say what is.
fn idle_lines(html: Document, form: Int, lines: [Line]) -> List<Int> {
  first = lines.partition_point(line => line.at < form)
  inside = lines[first..lines.partition_point(line => line.at < html.nodes[form].end)]
  others = inside.filter(line => not says_sold_out(line.text))
  is_sold_out = others.size < inside.size
  others.filter(line => not (is_sold_out and may_name_offer(html, line))).map(line => line.at)
}

// Beside an email field, "Subscribe" is to a mailing list unless it's to save money.
fn may_name_offer(html: Document, line: Line) -> Bool {
  terms = terms_in(line.text)
  (html.nodes[line.block].heading_level() is not none or describe(line.text).is_label())
    and (terms.has(:filler("save")) or not terms.has(:subscribe))
}

// A card's header may hold its terms, so a header has to be at the very top to be the site's.
fn is_site_wide(html: Document, at: Int) -> Bool {
  node = html.nodes[at]
  if node.name == "header" { return html.nodes[node.parent].name is "body" | "#document" }

  html.closest(at, outer => outer.name is "main" | "article" | "section" | "li") is none
    and not ends_card(html, at)
}

// Whether what's before a footer in its element names a variant, and isn't the whole page.
fn ends_card(html: Document, footer: Int) -> Bool {
  card = html.nodes[footer].parent
  if html.nodes[card..footer].any(node => node.name is "#document" | "body" | "h1") { return false }

  said = describe(html.spaced_text(card, footer))
  not said.bags.is_empty() or (said.names_variant() and said.is_label())
}

// Says of each option, and each node in an input's label, whether it's selected.
fn find_choices(html: Document) -> Map<Int, Bool> {
  var choices = Map<Int, Bool>()
  all_options = html.find_all(node => node.name == "option")
  for menu in html.find_all(node => node.name == "select") {
    options = html.those_in(menu, all_options)
    chosen = chosen_option(html, html.nodes[menu], options)
    for at in options { choices[at] = at == chosen }
  }

  for (label, input) in labeled_inputs(html) {
    for at in label..html.nodes[label].end {
      choices[at] = html.nodes[input].attributes.has("checked")
    }
  }

  choices
}

// Returns each label of a radio button or a checkbox, with that input.
fn labeled_inputs(html: Document) -> List<(Int, Int)> {
  inputs = html.find_all(node => node.attribute("type") is "radio" | "checkbox")
  html.find_all(node => node.name == "label").filter_map(label => {
    target = html.nodes[label].attribute("for")
    input = try inputs.first_where(at => {
      html.contains(label, at) or html.nodes[at].attributes.get("id") == target
    })

    (label, input)
  })
}

// Returns the labels of the inputs that have one of `prices` among them and their alternatives, but
// for an unchosen one that has neither a price nor one of `stocks` to itself.
pub fn priced_labels(html: Document, prices: [Int], stocks: [Int]) -> List<Int> {
  labeled = labeled_inputs(html)
  labeled.filter_map(((label, input)) => {
    group = labeled
      .filter(other => other.0 == label or are_alternatives(html, input, other.1))
      .map(other => other.0)
    (all, own) = extents_of(html, label, group)
    is_offer =
      html.nodes[input].attributes.has("checked") or has_any(own, prices) or has_any(own, stocks)
    if is_offer and has_any(all, prices) { label } else { none }
  })
}

fn are_alternatives(html: Document, input: Int, other: Int) -> Bool {
  input != other
    and [input, other].all(at => html.nodes[at].attribute("type") == "radio")
    and html.nodes[input].attribute("name") == html.nodes[other].attribute("name")
}

type Extent = (Int, Int)  // A range of nodes.

fn has_any(extent: Extent, nodes: [Int]) -> Bool { nodes.any(at => extent.0 <= at < extent.1) }

// Returns the rows of the labels nearest to `label`, and then its own row and what follows that.
fn extents_of(html: Document, label: Int, group: [Int]) -> (Extent, Extent) {
  var around = label
  while around != root and html.those_in(around, group).size < 2 {
    around = html.nodes[around].parent
  }

  rows = html.children(around).filter(row => not html.those_in(row, group).is_empty())
  alone = (label, html.nodes[label].end)
  [first, .., last] = rows[..] else return (alone, alone)
  start = rows.last_where(row => row <= label) else label
  end = rows.first_where(row => row > label) else html.nodes[around].end
  ((first, html.nodes[last].end), (start, end))
}

// Returns the option that a browser shows as chosen, if it shows just one.
fn chosen_option(html: Document, menu: Node, options: [Int]) -> Int? {
  // An option that can't be picked is chosen only if the page says so.
  claim if result is some(at) {
    options.has(at) and (is_flagged(html, at, "selected") or can_be_picked(html, at))
  }

  // A drop-down menu with nothing selected shows the first option that can be picked.
  claim if is_drop_down(menu) and not options.any(at => is_flagged(html, at, "selected")) {
    result == options.first_where(at => can_be_picked(html, at))
  }

  selected = options.filter(at => html.nodes[at].attributes.has("selected"))
  if selected.size > 1 and menu.attributes.has("multiple") { return none }
  if not (selected.is_empty() and is_drop_down(menu)) { return selected.last() }

  options.first_where(at => not is_disabled(html, at))
}

spec fn is_flagged(html: Document, at: Int, name: Str) -> Bool {
  html.nodes.get(at) is some(node) and node.attributes.has(name)
}

spec fn can_be_picked(html: Document, option: Int) -> Bool {
  node = html.nodes.get(option) else return false
  group = html.nodes.get(node.parent) else return false
  not node.attributes.has("disabled")
    and (group.name != "optgroup" or not group.attributes.has("disabled"))
}

fn is_disabled(html: Document, option: Int) -> Bool {
  node = html.nodes[option]
  group = html.nodes[node.parent]
  node.attributes.has("disabled") or (group.name == "optgroup" and group.attributes.has("disabled"))
}

// Any other menu is a box of several rows, in which nothing has to be chosen.
fn is_drop_down(menu: Node) -> Bool {
  has_rows = menu.attribute("size").trim().to_int() is some(rows) and rows > 1
  not (has_rows or menu.attributes.has("multiple"))
}
