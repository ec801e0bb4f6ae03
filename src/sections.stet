// Erases what a heading such as "You may also like" stands for.
part of panels

fn MainContent.erase_announced_sections(edit self, announcements: [Announcement]) {
  claim @html.is_left_of(old @html)
  claim every heading in announcements {
    every at, node in @html.nodes {
      if (old self).reaches(heading, at) { node.is_emptied() }
    }
  }

  var sections = List<(Int, Int)>()
  for done, each in announcements {
    invariant every heading in announcements[..done] {
      every at in 0..@html.nodes.size {
        if @reaches(heading, at) { sections.any(range => range.0 <= at < range.1) }
      }
    }

    if each.at != @title and not @html.is_erased(each.at) { sections.append(@section_of(each)) }
  }

  for done, section in sections {
    invariant every range in sections[..done] {
      every at, node in @html.nodes {
        if range.0 <= at < range.1 { node.is_emptied() }
      }
    }

    @html.erase_range(section.0, section.1)
  }
}

// Returns ranges of nodes. A heading may begin its panel's element, or just come before it.
fn MainContent.section_of(self, heading: Announcement) -> List<(Int, Int)> {
  claim every at in 0..@html.nodes.size {
    if @reaches(heading, at) { result.any(range => range.0 <= at < range.1) }
  }

  node = @html.nodes[heading.at]
  if is_caption(node) and not @holds_title(node.parent) {
    return [(node.parent, @html.nodes[node.parent].end)]
  }

  start = @elements_begun_by(heading.at).last() else panic("the heading itself is listed")
  end = @html.nodes[start].end
  rest = @html.spaced_text(node.end, end)
  is_whole = describe(rest).has_price_or_sized_stock()
    or (is_section(@html.nodes[start]) and not rest.is_blank())
  if start != heading.at and is_whole { return [(start, end)] }

  var header = start
  while @is_header(@html.nodes[header].parent, heading) {
    invariant header == heading.at or @is_around_parent(header, heading.at)

    header = @html.nodes[header].parent
  }

  next = @section_end(header, heading.level)
  is_last = next >= @html.nodes[@html.nodes[header].parent].end
  if is_last or @holds_title(next) { return [(start, next)] }

  // The next section's heading may be inside a block, after more of the panel's offers.
  offset = @html.nodes[next..].find_where(each => each.is_heading_of(heading.level))
    else panic("the next section has a heading")
  offers_within(@html, start, next + offset) + [(start, next)]
}

// Returns the range of each offer that lies wholly in a range of nodes.
fn offers_within(html: Document, start: Int, end: Int) -> List<(Int, Int)> {
  claim every at, node in html.nodes {
    if start <= at and node.end <= end and is_read_for_offers(node) { result.has((at, node.end)) }
  }

  var offers = List<(Int, Int)>()
  for at in start..end {
    node = html.nodes[at]
    if node.end <= end and is_read_for_offers(node) { offers.push((at, node.end)) }
  }

  offers
}

// A heading may share a block with lines such as "Hand picked" and "See all".
fn MainContent.is_header(self, block: Int, heading: Announcement) -> Bool {
  if block == root or @holds_title(block) { return false }
  if describe(@html.spaced_text_in(block)).has_price_or_sized_stock() { return false }

  (start, end) = (@html.nodes[heading.at].end, @html.nodes[block].end)
  @html.spaced_text(start, end).is_blank()
    or (not (is_section(@html.nodes[block]) or may_be_advice(@html.text_in(heading.at)))
      and @html.spaced_text_in(block).words().count() <= longest_header
      and @html.nodes[start..end].all(node => node.heading_level() is none))
}

const longest_header = 20  // In words. A longer block is likelier to describe the coffee.

fn is_section(node: Node) -> Bool { node.name is "section" | "aside" | "article" }

// Returns the first sibling after `start` that begins another section, or else their parent's end.
fn MainContent.section_end(self, start: Int, level: Int) -> Int {
  claim result >= @html.nodes[start].end
  claim result >= @html.nodes[@html.nodes[start].parent].end
    or @holds_title(result)
    or has_heading(@html, result, level)

  first = @html.nodes[start].end
  var at = first, has_headed_cards = false
  while at < @html.nodes[@html.nodes[start].parent].end {
    if @holds_title(at) or @begins_own_section(at, level) { break }

    if @html.nodes[at].is_heading_of(level) {
      // If another coffee's name comes first, the cards' headings have the panel's own rank.
      has_headed_cards =
        has_headed_cards or not @html.nodes[first..at].any(node => @is_wording(node))
      if not (has_headed_cards and @heads_another_coffee(@html.spaced_text_in(at))) { break }
    }

    at = @html.nodes[at].end
  }

  at
}

// Whether an element begins with a heading of that level, such as "Sizes", that's this coffee's.
fn MainContent.begins_own_section(self, element: Int, level: Int) -> Bool {
  claim if result { has_heading(@html, element, level) }

  inside = @html.nodes[element..@html.nodes[element].end]
  offset =
    inside.find_where(node => node.is_heading_of(level) or @is_wording(node)) else return false
  heading = @html.spaced_text_in(element + offset)
  inside[offset].is_heading_of(level)
    and not (heading.is_blank() or @heads_another_coffee(heading))
    and describe(heading).grinds.is_empty()  // "Espresso" may be a coffee.
    and not inside[..offset].any(leaves_page)
}
