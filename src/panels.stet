// Erases the parts of a page that sell other products. The visible offers, the microdata and the
// JSON-LD are read from what's left, so no reader can reach a panel, even by itemref or "@id".
part unseen

import ./address { slug }
import ./announcements {
  Announcement, announces_panel, find_announcements, is_caption, is_marked_as_panel, may_be_advice,
}
import ./description { describe, describe_title, prices_in, range_in }
import ./document { Document, Node, root }
import ./json_ld { is_json_ld }
import ./lines { is_struck_out, is_unseen, visible_lines }
import ./microdata { Microdata, is_offer, is_product, offer_around }
import ./rates { as_unit_prices, find_rates }
import ./schema { Items }
import ./title { find_title, read_title }
import ./vocabulary { is_number }

// Only `without_panels` makes one.
pub type MainContent {
  pub readonly html: Document,
  pub readonly title: Int?,  // The heading that names the coffee.
  pub readonly name: List<Text>,
  pub readonly lookalikes: List<Int> = [],  // The erased Products that may have been this coffee.
}

// A link that ends in one of `slugs` leads back to this page.
pub fn without_panels(take html: Document, slugs: [Text] = []) -> MainContent {
  // Nothing is left of a panel, and nothing else is added, moved or reworded.
  claim every at, node in result.html.nodes {
    if is_in_panel(old html, at) { node.is_emptied() }
  }

  claim result.html.is_left_of(old html)

  var content = without_announced(html)
  content.erase_other_products()
  content.erase_linked_cards()
  content.erase_headed_cards(slugs)
  content
}

// Whether a node is in an element that's marked as a panel, or under a heading that announces one.
pub spec fn is_in_panel(html: Document, at: Int) -> Bool {
  any start in 0..html.nodes.size {
    is_marked_around(html, start, at) or is_announced_by(html, start, at)
  }
}

spec fn is_marked_around(html: Document, element: Int, at: Int) -> Bool {
  0 <= element < html.nodes.size
    and element <= at < html.nodes[element].end
    and is_marked_as_panel(html.nodes[element])
}

// A heading reaches to the end of the element that it's in, or else to the next heading of its rank
// or the next part that has an h1. In that next heading's own block, it has just the offers that
// lie wholly before it. One inside a marked panel doesn't count.
spec fn is_announced_by(html: Document, heading: Int, at: Int) -> Bool {
  node = html.nodes.get(heading) else return false
  level = node.heading_level() else return false
  is_before_block = every part in heading..=at {
    part == heading or not has_heading(html, part, level)
  }

  is_in_whole_offer = any offer in heading..=at {
    is_part_of_offer(html, offer, at, level) and is_unmarked(html, offer)
  }

  announces_panel(html.text_in(heading))
    and heading <= at < html.nodes[node.parent].end
    and is_unmarked(html, heading)
    and (is_before_block or is_in_whole_offer)
    and every between in heading..=at {
      (between == heading or not html.nodes[between].is_heading_of(level))
        and every inner in between..html.nodes[between].end { html.nodes[inner].name != "h1" }
    }
}

spec fn is_unmarked(html: Document, at: Int) -> Bool {
  every outer in 0..at { not is_marked_around(html, outer, at) }
}

// Whether a node is part of an offer that has no heading of that level in it.
spec fn is_part_of_offer(html: Document, offer: Int, at: Int, level: Int) -> Bool {
  is_within(html, offer, at)
    and may_be_offer(html.nodes[offer])
    and not has_heading(html, offer, level)
}

// An offer is read from text, the label of a group of options, an item of microdata or a script.
pub fn may_be_offer(node: Node) -> Bool {
  not node.text.is_empty() or node.name == "optgroup" or is_offer(node) or is_json_ld(node)
}

// A script of JSON-LD doesn't keep a part from beginning with the heading or link that follows it.
fn MainContent.is_wording(self, node: Node) -> Bool {
  not (node.text.is_blank() or is_json_ld(@html.nodes[node.parent]))
}

spec fn has_heading(html: Document, element: Int, level: Int) -> Bool {
  node = html.nodes.get(element) else return false
  any inner in element..node.end { html.nodes[inner].is_heading_of(level) }
}

// Erases the panels that say what they are, by their markup or their heading.
fn without_announced(take html: Document) -> MainContent {
  claim every at, node in result.html.nodes {
    if is_in_panel(old html, at) { node.is_emptied() }
  }

  claim result.html.is_left_of(old html)

  spec whole = html
  marked = html.find_all(is_marked_as_panel)
  announcements = find_announcements(html)

  // A heading that has a panel's class still has to show where the rest of the panel is.
  first =
    marked.filter(at => html.nodes[at].name == "h1" or not announcements.any(each => each.at == at))
  erase_all(edit html, first)
  title = find_title(html, announcements)
  name = describe_title(read_title(html, title)).name
  var content = MainContent { html, title, name }
  spec unmarked = content
  content.erase_announced_sections(announcements)
  prove every heading in 0..whole.nodes.size {
    every at in 0..whole.nodes.size {
      if is_announced_by(whole, heading, at) { content.html.nodes[at].is_emptied() }
    }
  } by {
    spec level = whole.nodes[heading].heading_level() else 0
    prove whole.nodes[heading].name != "h1" and heading != title
    prove announcements.has(Announcement { at: heading, level })
    prove not first.has(heading)
    prove every outer in first { not (outer <= heading < whole.nodes[outer].end) }
    prove identical(unmarked.html.nodes[heading], whole.nodes[heading])
    prove unmarked.reaches(Announcement { at: heading, level }, at)
  }

  erase_all(edit content.html, marked)
  content
}

fn erase_all(edit html: Document, elements: [Int]) {
  claim html.is_left_of(old html)
  claim every at, node in html.nodes {
    if elements.any(outer => is_within(old html, outer, at)) {
      node.is_emptied()
    } else {
      identical(node, (old html).nodes[at])
    }
  }

  for done, element in elements {
    invariant html.is_left_of(old html)
    invariant every at, node in html.nodes {
      if elements[..done].any(outer => is_within(old html, outer, at)) {
        node.is_emptied()
      } else {
        identical(node, (old html).nodes[at])
      }
    }

    html.erase(element)
  }
}

spec fn is_within(html: Document, outer: Int, at: Int) -> Bool {
  html.nodes.get(outer) is some(node) and outer <= at < node.end
}

pub fn MainContent.title_text(self) -> Text { read_title(@html, @title) }

pub fn MainContent.holds_title(self, at: Int) -> Bool {
  @title is some(title) and @html.contains(at, title)
}

// Returns a node and then each ancestor whose text it begins, short of one that holds the title.
fn MainContent.elements_begun_by(self, start: Int) -> List<Int> {
  claim every element in result { element == start or @is_around_parent(element, start) }

  var begun: List<Int> = [start], at = start
  loop {
    invariant at == start or @is_around_parent(at, start)

    parent = @html.nodes[at].parent
    if parent == root or @follows_wording(at) or @holds_title(parent) { return begun }

    begun.push(parent)
    at = parent
  }
}

spec fn MainContent.is_around_parent(self, outer: Int, inner: Int) -> Bool {
  node = @html.nodes.get(inner) else return false
  0 <= outer <= node.parent and @html.nodes[node.parent].end <= @html.nodes[outer].end
}

fn MainContent.price_count(self, at: Int) -> Int { prices_in(@offer_text(at)).size }

fn MainContent.has_offer(self, at: Int) -> Bool { states_offer(@html.spaced_text_in(at)) }

// Whether some wording has a price, or else a size and its stock.
fn states_offer(text: Str) -> Bool {
  said = describe(text)
  not said.prices.is_empty() or (not said.bags.is_empty() and said.stock.is_stated())
}

fn MainContent.erase_announced_sections(edit self, announcements: [Announcement]) {
  claim @html.is_left_of(old @html)
  claim every heading in announcements {
    every at, node in @html.nodes {
      if (old self).reaches(heading, at) { node.is_emptied() }
    }
  }

  var sections = List<(Int, Int)>()
  for done, each in announcements {
    invariant every heading in announcements[..done] {
      every at in 0..@html.nodes.size {
        if @reaches(heading, at) { sections.any(range => range.0 <= at < range.1) }
      }
    }

    if each.at != @title and not @html.is_erased(each.at) { sections.append(@section_of(each)) }
  }

  for done, section in sections {
    invariant every range in sections[..done] {
      every at, node in @html.nodes {
        if range.0 <= at < range.1 { node.is_emptied() }
      }
    }

    @html.erase_range(section.0, section.1)
  }
}

// The least that a heading's section has in it.
spec fn MainContent.reaches(self, heading: Announcement, at: Int) -> Bool {
  node = @html.nodes.get(heading.at) else return false
  is_before_block = every part in heading.at..=at {
    part == heading.at or not has_heading(@html, part, heading.level)
  }

  is_in_whole_offer = any offer in heading.at..=at {
    is_part_of_offer(@html, offer, at, heading.level)
  }

  node.name != "#erased"
    and heading.at <= at < @html.nodes[node.parent].end
    and (is_before_block or is_in_whole_offer)
    and every between in heading.at..=at {
      (between == heading.at or not @html.nodes[between].is_heading_of(heading.level))
        and not @holds_title(between)
    }
}

// Returns ranges of nodes. A heading may begin its panel's element, or just come before it.
fn MainContent.section_of(self, heading: Announcement) -> List<(Int, Int)> {
  claim every at in 0..@html.nodes.size {
    if @reaches(heading, at) { result.any(range => range.0 <= at < range.1) }
  }

  node = @html.nodes[heading.at]
  if is_caption(node) and not @holds_title(node.parent) {
    return [(node.parent, @html.nodes[node.parent].end)]
  }

  start = @elements_begun_by(heading.at).last() else panic("the heading itself is listed")
  end = @html.nodes[start].end
  rest = @html.spaced_text(node.end, end)
  is_whole = states_offer(rest) or (is_section(@html.nodes[start]) and not rest.is_blank())
  if start != heading.at and is_whole { return [(start, end)] }

  var header = start
  while @is_header(@html.nodes[header].parent, heading) {
    invariant header == heading.at or @is_around_parent(header, heading.at)

    header = @html.nodes[header].parent
  }

  next = @section_end(header, heading.level)
  is_last = next >= @html.nodes[@html.nodes[header].parent].end
  if is_last or @holds_title(next) { return [(start, next)] }

  // The next section's heading may be inside a block, after more of the panel's offers.
  offset = @html.nodes[next..].find_where(each => each.is_heading_of(heading.level))
    else panic("the next section has a heading")
  offers_within(@html, start, next + offset) + [(start, next)]
}

// Returns the range of each offer that lies wholly in a range of nodes.
fn offers_within(html: Document, start: Int, end: Int) -> List<(Int, Int)> {
  claim every at, node in html.nodes {
    if start <= at and node.end <= end and may_be_offer(node) { result.has((at, node.end)) }
  }

  var offers = List<(Int, Int)>()
  for at in start..end {
    node = html.nodes[at]
    if node.end <= end and may_be_offer(node) { offers.push((at, node.end)) }
  }

  offers
}

// A heading may share a block with lines such as "Hand picked" and "See all".
fn MainContent.is_header(self, block: Int, heading: Announcement) -> Bool {
  if block == root or @holds_title(block) or @has_offer(block) { return false }

  (start, end) = (@html.nodes[heading.at].end, @html.nodes[block].end)
  @html.spaced_text(start, end).is_blank()
    or (not (is_section(@html.nodes[block]) or may_be_advice(@html.text_in(heading.at)))
      and @html.spaced_text_in(block).words().count() <= longest_header
      and @html.nodes[start..end].all(node => node.heading_level() is none))
}

const longest_header = 20  // In words. A longer block is likelier to describe the coffee.

fn is_section(node: Node) -> Bool { node.name is "section" | "aside" | "article" }

// Returns the first sibling after `start` that begins another section, or else their parent's end.
fn MainContent.section_end(self, start: Int, level: Int) -> Int {
  claim result >= @html.nodes[start].end
  claim result >= @html.nodes[@html.nodes[start].parent].end
    or @holds_title(result)
    or has_heading(@html, result, level)

  first = @html.nodes[start].end
  var at = first, has_headed_cards = false
  while at < @html.nodes[@html.nodes[start].parent].end {
    if @holds_title(at) or @begins_own_section(at, level) { break }

    if @html.nodes[at].is_heading_of(level) {
      // If another coffee's name comes first, the cards' headings have the panel's own rank.
      has_headed_cards =
        has_headed_cards or not @html.nodes[first..at].any(node => @is_wording(node))
      if not (has_headed_cards and @heads_another_coffee(@html.spaced_text_in(at))) { break }
    }

    at = @html.nodes[at].end
  }

  at
}

// Whether an element begins with a heading of that level, such as "Sizes", that's this coffee's.
fn MainContent.begins_own_section(self, element: Int, level: Int) -> Bool {
  claim if result { has_heading(@html, element, level) }

  inside = @html.nodes[element..@html.nodes[element].end]
  offset =
    inside.find_where(node => node.is_heading_of(level) or @is_wording(node)) else return false
  heading = @html.spaced_text_in(element + offset)
  inside[offset].is_heading_of(level)
    and not (heading.is_blank() or @heads_another_coffee(heading))
    and describe(heading).grinds.is_empty()  // "Espresso" may be a coffee.
    and not inside[..offset].any(leaves_page)
}

fn MainContent.erase_other_products(edit self) {
  claim @html.is_left_of(old @html)

  products = @html.find_all(node => {
    is_product(node)
      and node.attribute("itemprop") is not "hasVariant" | "isVariantOf" | "itemOffered"
  })

  items = Microdata(@html)
  others = products.filter(at => {
    // A page's only product may be a block of meta tags, under a longer name than the heading's.
    is_hidden_block = products.size == 1 and @html.text_in(at).is_empty()
    name = items.text(at, "name")
    not (@holds_title(at) or is_hidden_block) and (name.is_empty() or @is_another_coffee(name))
  })

  offers_of_others = @html.find_all(is_product)
    .filter(at => @is_another_coffee(items.text(at, "name")))
    .filter_map(at => offer_around(@html, at))
    .filter(at => not @holds_title(at))
  lookalikes = others.filter(at => {
    @is_named_like(items.text(at, "name"))
      and ["offers", "hasVariant"].any(name => not items.property(at, name).is_empty())
  })

  @lookalikes = lookalikes
  for at in others + offers_of_others { @html.erase(at) }
}

// Whether either name has all the words of the other.
fn MainContent.is_named_like(self, title: Str) -> Bool {
  name = describe_title(title).name
  name.all(word => @name.has(word)) or @name.all(word => name.has(word))
}

fn MainContent.is_another_coffee(self, title: Str) -> Bool {
  name = describe_title(title).name
  not name.is_empty() and name != @name
}

// Even in a panel that isn't recognized, a card has an offer and begins with a link to its product.
fn MainContent.erase_linked_cards(edit self) {
  claim @html.is_left_of(old @html)

  for link in @html.find_all(leaves_page) {
    if @holds_title(link) or not @is_another_coffee(@name_text(link)) { continue }

    begun = @elements_begun_by(link)

    // A link that has a size and its stock may still have its price after it.
    card = begun.first_where(at => if at == link { @price_count(at) > 0 } else { @shows_offer(at) })
      else begun.first_where(at => @shows_offer(at))
    is_card_title = begun.any(at => @html.nodes[at].heading_level() is not none)
    if card is some(found) and (is_card_title or found == link or not @has_several_prices(found)) {
      @html.erase(found)
    } else if begun.first_where(at => @hides_offer(at)) is some(found) {
      @html.erase(found)
    }
  }
}

// A rate such as "$60 / 1 kg" after a card's price isn't a second one, and a range counts as one.
fn MainContent.has_several_prices(self, card: Int) -> Bool {
  if @price_count(card) <= 1 { return false }

  lines = visible_lines(@html, card)
  rates = find_rates(@html, lines)
  texts = as_unit_prices(lines, rates).map(line => line.text)
  if texts.filter(text => not describe(text).prices.is_empty()) is [only]
      and range_in(only) is not none {
    return false
  }

  lines.is_empty() or prices_in(texts.join(" ")).size > 1
}

// The link may be just a picture, and then the card's heading says what it sells.
fn MainContent.erase_headed_cards(edit self, slugs: [Text]) {
  claim @html.is_left_of(old @html)

  var headings = @html.find_all(node => node.heading_level() is not none)
  for link in @html.find_all(node => leads_to_another_page(node, slugs)) {
    if @holds_title(link) { continue }

    headed = @elements_begun_by(link).filter(at => not @html.those_in(at, headings).is_empty())
    smallest = headed.first() else continue
    heading = @html.those_in(smallest, headings)[0]
    level = @html.nodes[heading].heading_level() else panic("it's a heading")
    if not @heads_another_coffee(@name_text(heading)) { continue }

    // A heading of the same rank further on is another card's, and an offer may be under that.
    candidates = headed.filter(element => @html.those_in(element, headings).all(at => {
      @html.contains(smallest, at)
        or (@html.nodes[at].heading_level() is some(other) and other > level)
    }))

    // A card that says only "Sold out" would otherwise be taken to describe a price near it.
    has_stock = describe(@html.spaced_text_in(smallest)).stock.is_stated()
    card = candidates.first_where(at => @shows_offer(at))
      else candidates.first_where(at => @hides_offer(at))
    if card is some(found) { @html.erase(found) } else if has_stock { @html.erase(smallest) }

    headings.retain(at => @html.nodes[at].heading_level() is not none)
  }
}

// Unlike a title, a heading may be just a size, a grind or terms, with or without this coffee's
// name.
pub fn MainContent.heads_another_coffee(self, heading: Str) -> Bool {
  words = describe(heading).name
  if words.first_items(@name.size) == @name[..] and not @name.is_empty() {
    return not describe(words[@name.size..].join(" ")).name.all(word => is_shop_word(word))
  }

  not words.all(word => is_shop_word(word) or is_number(word))
}

fn is_shop_word(word: Str) -> Bool {
  word is "sizes" | "grinds" | "options" | "plans" | "pricing" | "order" | "available" | "our"
    | "pick" | "small" | "large" | "details" | "tasting" | "notes" | "stock" | "levels" | "status"
    | "current"
}

fn leads_to_another_page(node: Node, slugs: [Text]) -> Bool {
  if not leaves_page(node) { return false }

  address = node.attribute("href")
  name = slug(address)
  is_picture =
    name.cut_last('.').1 is some("jpg" | "jpeg" | "png" | "gif" | "webp" | "avif" | "svg")
  not (is_picture or address.starts_with("javascript:") or slugs.has(name))
}

fn leaves_page(node: Node) -> Bool {
  node.name == "a" and node.attribute("href").get(0) is some(first) and first is not '#' | '?'
}
