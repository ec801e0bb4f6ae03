// The text that a shopper sees on a page, line by line. Style sheets and scripts aren't run.
part email_forms

import unicode
import ./choices { Choices, find_choices }
import ./description { describe }
import ./document { Document, Node, is_block, root }
import ./listing { is_read_for_offers }
import ./visibility { is_unseen }
import ./vocabulary { as_statement, terms_in, words_of }

pub data Line {
  at: Int,     // The node where the line's text begins.
  block: Int,  // The nearest element that sets the line apart.
  text: Text,
  parts: List<Int>,    // Each node that some of the text came from.
  is_selected: Bool?,  // This is none unless the line is one of a set of choices.
}

pub fn visible_lines(html: Document, element: Int = root) -> List<Line> {
  claim are_written_in(result, html)

  lines_between(html, find_choices(html), element, html.nodes[element].end)
}

pub spec fn are_written_in(lines: [Line], html: Document) -> Bool {
  every line in lines {
    html.still_has(line.at) and is_read_for_offers(html.nodes[line.at])
  }
}

fn lines_between(html: Document, choices: Choices, start: Int, end: Int) -> List<Line> {
  claim are_written_in(result, html)

  var lines = List<Line>(), continues = false, at = start
  while at < end {
    node = html.nodes[at]
    if html.is_erased(at) or is_unseen(node) or is_site_furniture(html, at) {
      at = node.end
      continue
    }

    if is_email_form(html, at) {
      if read_email_form(html, choices, at) is some(inside) {
        lines.extend(inside)
        continues = false
      }

      at = node.end
      continue
    }

    if sets_line_apart(node) { continues = false }
    written = if node.name == "optgroup" { node.attribute("label") } else { node.text[..] }
    text = if written.is_empty() { "" } else { words_of(written).join(" ") }
    if not text.is_empty() {
      block = html.closest(at, sets_line_apart) else root
      if continues and edit lines.last() is some(line) and line.block == block {
        line.text.add(separator(html, line, at) + text)
        line.parts.push(at)
      } else {
        lines.push(Line { at, block, text, parts: [at], is_selected: choices.get(block) })
      }

      continues = true
    }

    at += 1
  }

  lines
}

fn sets_line_apart(node: Node) -> Bool {
  is_block(node.name) or node.name is "br" | "button" | "label" | "optgroup" | "option"
}

// Neighboring elements are read as separate words, unless they split a price at its cents.
fn separator(html: Document, line: Line, next: Int) -> Text {
  after = unicode.trim(html.nodes[next].text)
  match (line.text.bytes, after.bytes) {
    ([.., '0'..='9'], ['.' | ','] | ['.' | ',', '0'..='9', ..]) => ""
    ([.., '0'..='9', '.' | ','], ['0'..='9', ..])
      if is_in_cents(html, line, next) or touches_point(html, next) => ""
    ([.., '0'..='9'], ['0'..='9', '0'..='9']) if is_in_cents(html, line, next) => "."
    else => " "
  }
}

fn is_in_cents(html: Document, line: Line, at: Int) -> Bool {
  marks = ["cents", "fraction", "decimal", "decimals"]
  html.closest(at, node => node.name == "sup" or node.is_marked(marks)) is some(element)
    and element > line.at
}

fn touches_point(html: Document, at: Int) -> Bool {
  before = html.nodes[..at].last_where(node => not node.text.is_empty()) else return false
  before.text.bytes is [.., '.' | ','] and html.nodes[at].text.bytes is ['0'..='9', ..]
}

// A "Subscribe" in the site's menu, header or footer says nothing about the prices near it.
fn is_site_furniture(html: Document, at: Int) -> Bool {
  match html.nodes[at].name[..] {
    "nav" => true
    "header" | "footer" => {
      is_site_wide(html, at)
        and not html.nodes[at..html.nodes[at].end].any(node => node.name == "h1")
    }
    else => false
  }
}

// A card's header may hold its terms, so a header has to be at the very top to be the site's.
fn is_site_wide(html: Document, at: Int) -> Bool {
  node = html.nodes[at]
  if node.name == "header" { return html.nodes[node.parent].name is "body" | "#document" }

  html.closest(at, outer => outer.name is "main" | "article" | "section" | "li") is none
    and not ends_card(html, at)
}

// Whether what's before a footer in its element names a variant, and isn't the whole page.
fn ends_card(html: Document, footer: Int) -> Bool {
  card = html.nodes[footer].parent
  if html.nodes[card..footer].any(node => node.name is "#document" | "body" | "h1") { return false }

  said = describe(html.spaced_text(card, footer))
  not said.bags.is_empty() or (said.names_variant() and said.is_label())
}
