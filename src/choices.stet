// A page's menus, radio buttons and checkboxes: which are chosen, and which have prices.
import ./document { Document, Node, root }

// Says of each option, and each node in an input's label, whether it's selected.
pub type Choices = Map<Int, Bool>

pub fn find_choices(html: Document) -> Choices {
  var choices = Choices()
  all_options = html.find_all(node => node.name == "option")
  for menu in html.find_all(node => node.name == "select") {
    options = html.those_in(menu, all_options)
    chosen = chosen_option(html, html.nodes[menu], options)
    for at in options { choices[at] = at == chosen }
  }

  for (label, input) in labeled_inputs(html) {
    for at in label..html.nodes[label].end {
      choices[at] = html.nodes[input].attributes.has("checked")
    }
  }

  choices
}

// Returns the option that a browser shows as chosen, if it shows just one.
fn chosen_option(html: Document, menu: Node, options: [Int]) -> Int? {
  // An option that can't be picked is chosen only if the page says so.
  claim if result is some(at) {
    options.has(at) and (is_flagged(html, at, "selected") or can_be_picked(html, at))
  }

  // A drop-down menu with nothing selected shows the first option that can be picked.
  claim if is_drop_down(menu) and not options.any(at => is_flagged(html, at, "selected")) {
    result == options.first_where(at => can_be_picked(html, at))
  }

  selected = options.filter(at => html.nodes[at].attributes.has("selected"))
  if selected.size > 1 and menu.attributes.has("multiple") { return none }
  if not (selected.is_empty() and is_drop_down(menu)) { return selected.last() }

  options.first_where(at => not is_disabled(html, at))
}

fn is_disabled(html: Document, option: Int) -> Bool {
  node = html.nodes[option]
  group = html.nodes[node.parent]
  node.attributes.has("disabled") or (group.name == "optgroup" and group.attributes.has("disabled"))
}

// Any other menu is a box of several rows, in which nothing has to be chosen.
fn is_drop_down(menu: Node) -> Bool {
  has_rows = menu.attribute("size").trim().to_int() is some(rows) and rows > 1
  not (has_rows or menu.attributes.has("multiple"))
}

spec fn is_flagged(html: Document, at: Int, name: Str) -> Bool {
  html.nodes.get(at) is some(node) and node.attributes.has(name)
}

spec fn can_be_picked(html: Document, option: Int) -> Bool {
  node = html.nodes.get(option) else return false
  group = html.nodes.get(node.parent) else return false
  not node.attributes.has("disabled")
    and (group.name != "optgroup" or not group.attributes.has("disabled"))
}

// Returns each label of a radio button or a checkbox, with that input.
fn labeled_inputs(html: Document) -> List<(Int, Int)> {
  inputs = html.find_all(node => node.attribute("type") is "radio" | "checkbox")
  html.find_all(node => node.name == "label").filter_map(label => {
    target = html.nodes[label].attribute("for")
    input = try inputs.first_where(at => {
      html.contains(label, at) or html.nodes[at].attributes.get("id") == target
    })

    (label, input)
  })
}

// Returns the labels of the inputs that have one of `prices` among them and their alternatives, but
// for an unchosen one that has neither a price nor one of `stocks` to itself.
pub fn priced_labels(html: Document, prices: [Int], stocks: [Int]) -> List<Int> {
  labeled = labeled_inputs(html)
  labeled.filter_map(((label, input)) => {
    group = labeled
      .filter(other => other.0 == label or are_alternatives(html, input, other.1))
      .map(other => other.0)
    (all, own) = extents_of(html, label, group)
    is_offer =
      html.nodes[input].attributes.has("checked") or has_any(own, prices) or has_any(own, stocks)
    if is_offer and has_any(all, prices) { label } else { none }
  })
}

fn are_alternatives(html: Document, input: Int, other: Int) -> Bool {
  input != other
    and [input, other].all(at => html.nodes[at].attribute("type") == "radio")
    and html.nodes[input].attribute("name") == html.nodes[other].attribute("name")
}

type Extent = (Int, Int)  // A range of nodes.

fn has_any(extent: Extent, nodes: [Int]) -> Bool { nodes.any(at => extent.0 <= at < extent.1) }

// Returns the rows of the labels nearest to `label`, and then its own row and what follows that.
fn extents_of(html: Document, label: Int, group: [Int]) -> (Extent, Extent) {
  var around = label
  while around != root and html.those_in(around, group).size < 2 {
    around = html.nodes[around].parent
  }

  rows = html.children(around).filter(row => not html.those_in(row, group).is_empty())
  alone = (label, html.nodes[label].end)
  [first, .., last] = rows[..] else return (alone, alone)
  start = rows.last_where(row => row <= label) else label
  end = rows.first_where(row => row > label) else html.nodes[around].end
  ((first, html.nodes[last].end), (start, end))
}
