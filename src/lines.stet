// The text that a shopper sees on a page, line by line. Style sheets and scripts aren't run.
import unicode
import ./document { Document, Node, is_block, root }

pub data Line {
  at: Int,     // The node where the line's text begins.
  block: Int,  // The nearest element that sets the line apart.
  text: Text,
  is_unchosen: Bool,  // Whether it's an option or a radio button's label that isn't selected.
}

pub fn visible_lines(html: Document) -> List<Line> {
  unchosen = unchosen_options(html).union(unchosen_labels(html))
  var lines = List<Line>(), continues = false, at = root
  while at < html.nodes.size {
    node = html.nodes[at]
    if is_hidden(node) or is_struck_out(node) or is_site_furniture(html, at) {
      at = node.end
      continue
    }

    if sets_line_apart(node) { continues = false }
    text = unicode.words(
      if node.name == "optgroup" { node.attribute("label") } else { node.text[..] }
    ).join(" ")
    if not text.is_empty() {
      block = html.closest(at, sets_line_apart) else root
      if continues and edit lines.last() is some(line) and line.block == block {
        line.text.add(separator(line.text, text, html.nodes[node.parent]) + text)
      } else {
        lines.push(Line { at, block, text, is_unchosen: unchosen.has(block) })
      }

      continues = true
    }

    at += 1
  }

  lines
}

fn sets_line_apart(node: Node) -> Bool {
  is_block(node.name) or node.name is "br" | "button" | "label" | "optgroup" | "option"
}

// Neighboring elements are read as separate words, unless they split a price at its cents.
fn separator(before: Str, after: Str, element: Node) -> Text {
  if not (before.bytes.last() is some(last) and last.is_digit()) { return " " }
  if after.bytes is ['.' | ',', '0'..='9', ..] { return "" }
  if element.name == "sup" and after.bytes is ['0'..='9', '0'..='9'] { "." } else { " " }
}

fn is_hidden(node: Node) -> Bool {
  node.name is "head" | "title" | "script" | "style" | "template" | "noscript" | "svg"
    or node.attributes.has("hidden")
    or node.attribute("class").words().any(name => name is "hidden" | "hide" | "d-none")
    or has_style(node, "display:none")
    or has_style(node, "visibility:hidden")
}

fn is_struck_out(node: Node) -> Bool {
  node.name is "del" | "s" | "strike"
    or has_style(node, "line-through")
    or node.is_marked(["line through", "compare at", "old price", "was price"])
}

fn has_style(node: Node, style: Str) -> Bool {
  node.attribute("style").lower_ascii().replace(" ", "").contains(style)
}

// A menu's or a newsletter form's "Subscribe" says nothing about the prices near it.
fn is_site_furniture(html: Document, at: Int) -> Bool {
  match html.nodes[at].name[..] {
    "nav" => true
    "footer" => html.closest(at, node => node.name is "main" | "article" | "section" | "li") is none
    "form" => {
      html.nodes[at..html.nodes[at].end].any(node => node.attribute("type") == "email")
        and not html.text_in(at).bytes.any(byte => byte.is_digit())
    }
    else => false
  }
}

fn unchosen_options(html: Document) -> Set<Int> {
  all_options = html.find_all(node => node.name == "option")
  var unchosen = Set<Int>()
  for menu in html.find_all(node => node.name == "select") {
    options = html.those_in(menu, all_options)
    chosen =
      options.last_where(at => html.nodes[at].attributes.has("selected")) else options.first()
    unchosen.extend(options.filter(at => at != chosen))
  }

  unchosen
}

// Returns the labels of unchecked inputs, and the nodes inside those labels.
fn unchosen_labels(html: Document) -> Set<Int> {
  inputs = html.find_all(node => {
    node.attribute("type") is "radio" | "checkbox" and not node.attributes.has("checked")
  })

  ids = Set.of(inputs.filter_map(at => copy html.nodes[at].attributes.get("id")))
  var unchosen = Set<Int>()
  for label in html.find_all(node => node.name == "label") {
    if ids.has(html.nodes[label].attribute("for")) or not html.those_in(label, inputs).is_empty() {
      for at in label..html.nodes[label].end { unchosen.add(at) }
    }
  }

  unchosen
}
