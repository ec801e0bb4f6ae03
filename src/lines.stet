// The text that a shopper sees on a page, line by line. Style sheets and scripts aren't run.
import unicode
import ./choices { find_choices }
import ./description { describe }
import ./document { Document, Node, is_block, root }
import ./listing { is_read_for_offers }
import ./visibility { is_unseen }
import ./vocabulary { terms_in, words_of }

pub data Line {
  at: Int,     // The node where the line's text begins.
  block: Int,  // The nearest element that sets the line apart.
  text: Text,
  parts: List<Int>,    // Each node that some of the text came from.
  is_selected: Bool?,  // This is none unless the line is one of a set of choices.
}

pub fn visible_lines(html: Document, element: Int = root) -> List<Line> {
  claim every line in result {
    html.still_has(line.at) and is_read_for_offers(html.nodes[line.at])
  }

  choices = find_choices(html)
  var lines = List<Line>(), sign_ups = List<Int>(), continues = false, at = element
  while at < html.nodes[element].end {
    node = html.nodes[at]
    if html.is_erased(at) or is_unseen(node) or is_site_furniture(html, at) {
      at = node.end
      continue
    }

    if sets_line_apart(node) { continues = false }
    written = if node.name == "optgroup" { node.attribute("label") } else { node.text[..] }
    text = if written.is_empty() { "" } else { words_of(written).join(" ") }
    if not text.is_empty() {
      block = html.closest(at, sets_line_apart) else root
      if continues and edit lines.last() is some(line) and line.block == block {
        line.text.add(separator(html, line, at) + text)
        line.parts.push(at)
      } else {
        lines.push(Line { at, block, text, parts: [at], is_selected: choices.get(block) })
      }

      continues = true
    }

    if is_sign_up(html, at) { sign_ups.push(at) }

    at += 1
  }

  idle = Set.of(sign_ups.flat_map(form => idle_lines(html, form, lines)))
  lines.retain(line => not idle.has(line.at))
  lines
}

fn sets_line_apart(node: Node) -> Bool {
  is_block(node.name) or node.name is "br" | "button" | "label" | "optgroup" | "option"
}

// Neighboring elements are read as separate words, unless they split a price at its cents.
fn separator(html: Document, line: Line, next: Int) -> Text {
  after = unicode.trim(html.nodes[next].text)
  match (line.text.bytes, after.bytes) {
    ([.., '0'..='9'], ['.' | ','] | ['.' | ',', '0'..='9', ..]) => ""
    ([.., '0'..='9', '.' | ','], ['0'..='9', ..])
      if is_in_cents(html, line, next) or touches_point(html, next) => ""
    ([.., '0'..='9'], ['0'..='9', '0'..='9']) if is_in_cents(html, line, next) => "."
    else => " "
  }
}

fn is_in_cents(html: Document, line: Line, at: Int) -> Bool {
  marks = ["cents", "fraction", "decimal", "decimals"]
  html.closest(at, node => node.name == "sup" or node.is_marked(marks)) is some(element)
    and element > line.at
}

fn touches_point(html: Document, at: Int) -> Bool {
  before = html.nodes[..at].last_where(node => not node.text.is_empty()) else return false
  before.text.bytes is [.., '.' | ','] and html.nodes[at].text.bytes is ['0'..='9', ..]
}

// A menu's or a newsletter form's "Subscribe" says nothing about the prices near it.
fn is_site_furniture(html: Document, at: Int) -> Bool {
  match html.nodes[at].name[..] {
    "nav" => true
    "header" | "footer" => {
      is_site_wide(html, at)
        and not html.nodes[at..html.nodes[at].end].any(node => node.name == "h1")
    }
    "form" => is_sign_up(html, at) and not says_sold_out(html.spaced_text_in(at))
    else => false
  }
}

// Whether an element is a form that asks for an email address, and has no size or price in it.
fn is_sign_up(html: Document, at: Int) -> Bool {
  html.nodes[at].name == "form"
    and html.nodes[at..html.nodes[at].end].any(node => node.attribute("type") == "email")
    and not html.text_in(at).bytes.any(byte => byte.is_digit())
}

// "Notify me when back in stock" only hints at that, and a theme may show it for any bag.
fn says_sold_out(text: Str) -> Bool {
  describe(text.lower_ascii().replace("when", "")).stock.may_be(:out_of_stock)
}

// Returns the node of each line in such a form that neither says "Sold out" nor could say what is.
fn idle_lines(html: Document, form: Int, lines: [Line]) -> List<Int> {
  first = lines.partition_point(line => line.at < form)
  inside = lines[first..lines.partition_point(line => line.at < html.nodes[form].end)]
  others = inside.filter(line => not says_sold_out(line.text))
  is_sold_out = others.size < inside.size
  others.filter(line => not (is_sold_out and may_name_offer(html, line))).map(line => line.at)
}

// Beside an email field, "Subscribe" is to a mailing list unless it's to save money.
fn may_name_offer(html: Document, line: Line) -> Bool {
  terms = terms_in(line.text)
  (html.nodes[line.block].heading_level() is not none or describe(line.text).is_label())
    and (terms.has(:filler("save")) or not terms.has(:subscribe))
}

// A card's header may hold its terms, so a header has to be at the very top to be the site's.
fn is_site_wide(html: Document, at: Int) -> Bool {
  node = html.nodes[at]
  if node.name == "header" { return html.nodes[node.parent].name is "body" | "#document" }

  html.closest(at, outer => outer.name is "main" | "article" | "section" | "li") is none
    and not ends_card(html, at)
}

// Whether what's before a footer in its element names a variant, and isn't the whole page.
fn ends_card(html: Document, footer: Int) -> Bool {
  card = html.nodes[footer].parent
  if html.nodes[card..footer].any(node => node.name is "#document" | "body" | "h1") { return false }

  said = describe(html.spaced_text(card, footer))
  not said.bags.is_empty() or (said.names_variant() and said.is_label())
}
