// Erases the parts of a page that sell other products. The visible offers, the microdata and the
// JSON-LD are read from what's left, so no reader can reach a panel, even by itemref or "@id".
part cards, other_products, panel_specs, sections, unseen

import ./address { slug }
import ./announcements {
  Announcement, announces_panel, find_announcements, is_caption, is_marked_as_panel, may_be_advice,
}
import ./description { describe, describe_title, prices_in, range_in }
import ./document { Document, Node, root }
import ./json_ld { is_json_ld }
import ./lines { visible_lines }
import ./listing { is_read_for_offers }
import ./microdata { Microdata, is_offer, is_product, offer_around }
import ./rates { as_unit_prices, find_rates }
import ./schema { Items }
import ./title { find_title, read_title }
import ./visibility { is_struck_out, is_unseen }
import ./vocabulary { is_number }

// Only `without_panels` makes one.
pub type MainContent {
  pub readonly html: Document,
  pub readonly title: Int?,  // The heading that names the coffee.
  pub readonly name: List<Text>,
  pub readonly lookalikes: List<Int> = [],  // The erased Products that may have been this coffee.
}

// A link that ends in one of `slugs` leads back to this page.
pub fn without_panels(take html: Document, slugs: [Text] = []) -> MainContent {
  // Nothing is left of a panel, and nothing else is added, moved or reworded.
  claim every at, node in result.html.nodes {
    if is_in_panel(old html, at) { node.is_emptied() }
  }

  claim result.html.is_left_of(old html)

  var content = without_announced(html)
  content.erase_other_products()
  content.erase_cards(slugs)
  content
}

// Erases the panels that say what they are, by their markup or their heading.
fn without_announced(take html: Document) -> MainContent {
  claim every at, node in result.html.nodes {
    if is_in_panel(old html, at) { node.is_emptied() }
  }

  claim result.html.is_left_of(old html)

  spec whole = html
  marked = html.find_all(is_marked_as_panel)
  announcements = find_announcements(html)

  // A heading that has a panel's class still has to show where the rest of the panel is.
  first =
    marked.filter(at => html.nodes[at].name == "h1" or not announcements.any(each => each.at == at))
  erase_all(edit html, first)
  title = find_title(html, announcements)
  name = describe_title(read_title(html, title)).name
  var content = MainContent { html, title, name }
  spec unmarked = content
  content.erase_announced_sections(announcements)
  prove every heading in 0..whole.nodes.size {
    every at in 0..whole.nodes.size {
      if is_announced_by(whole, heading, at) { content.html.nodes[at].is_emptied() }
    }
  } by {
    spec level = whole.nodes[heading].heading_level() else 0
    prove whole.nodes[heading].name != "h1" and heading != title
    prove announcements.has(Announcement { at: heading, level })
    prove not first.has(heading)
    prove every outer in first { not (outer <= heading < whole.nodes[outer].end) }
    prove identical(unmarked.html.nodes[heading], whole.nodes[heading])
    prove unmarked.reaches(Announcement { at: heading, level }, at)
  }

  erase_all(edit content.html, marked)
  content
}

fn erase_all(edit html: Document, elements: [Int]) {
  claim html.is_left_of(old html)
  claim every at, node in html.nodes {
    if elements.any(outer => is_within(old html, outer, at)) {
      node.is_emptied()
    } else {
      identical(node, (old html).nodes[at])
    }
  }

  for done, element in elements {
    invariant html.is_left_of(old html)
    invariant every at, node in html.nodes {
      if elements[..done].any(outer => is_within(old html, outer, at)) {
        node.is_emptied()
      } else {
        identical(node, (old html).nodes[at])
      }
    }

    html.erase(element)
  }
}

pub fn MainContent.title_text(self) -> Text { read_title(@html, @title) }

pub fn MainContent.holds_title(self, at: Int) -> Bool {
  @title is some(title) and @html.contains(at, title)
}

// A script of JSON-LD doesn't keep a part from beginning with the heading or link that follows it.
fn MainContent.is_wording(self, node: Node) -> Bool {
  not (node.text.is_blank() or is_json_ld(@html.nodes[node.parent]))
}

// Returns a node and then each ancestor whose text it begins, short of one that holds the title.
fn MainContent.elements_begun_by(self, start: Int) -> List<Int> {
  claim every element in result { element == start or @is_around_parent(element, start) }

  var begun: List<Int> = [start], at = start
  loop {
    invariant at == start or @is_around_parent(at, start)

    parent = @html.nodes[at].parent
    if parent == root or @follows_wording(at) or @holds_title(parent) { return begun }

    begun.push(parent)
    at = parent
  }
}

fn MainContent.is_another_coffee(self, title: Str) -> Bool {
  name = describe_title(title).name
  not name.is_empty() and name != @name
}

// Unlike a title, a heading may be just a size, a grind or terms, with or without this coffee's
// name.
pub fn MainContent.heads_another_coffee(self, heading: Str) -> Bool {
  words = describe(heading).name
  if words.first_items(@name.size) == @name[..] and not @name.is_empty() {
    return not describe(words[@name.size..].join(" ")).name.all(word => is_shop_word(word))
  }

  not words.all(word => is_shop_word(word) or is_number(word))
}

fn is_shop_word(word: Str) -> Bool {
  word is "sizes" | "grinds" | "options" | "plans" | "pricing" | "order" | "available" | "our"
    | "pick" | "small" | "large" | "details" | "tasting" | "notes" | "stock" | "levels" | "status"
    | "current"
}
