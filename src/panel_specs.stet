// What the claims mean by a panel. This is kept apart from the code that finds one.
part of panels

// Whether a node is in an element that's marked as a panel, or under a heading that announces one.
pub spec fn is_in_panel(html: Document, at: Int) -> Bool {
  any start in 0..html.nodes.size {
    is_marked_around(html, start, at) or is_announced_by(html, start, at)
  }
}

spec fn is_marked_around(html: Document, element: Int, at: Int) -> Bool {
  0 <= element < html.nodes.size
    and element <= at < html.nodes[element].end
    and is_marked_as_panel(html.nodes[element])
}

// A heading reaches to the end of the element that it's in, or else to the next heading of its rank
// or the next part that has an h1. In that next heading's own block, it has just the offers that
// lie wholly before it. One inside a marked panel doesn't count.
spec fn is_announced_by(html: Document, heading: Int, at: Int) -> Bool {
  node = html.nodes.get(heading) else return false
  level = node.heading_level() else return false
  is_before_block = every part in heading..=at {
    part == heading or not has_heading(html, part, level)
  }

  is_in_whole_offer = any offer in heading..=at {
    is_part_of_offer(html, offer, at, level) and is_unmarked(html, offer)
  }

  announces_panel(html.text_in(heading))
    and heading <= at < html.nodes[node.parent].end
    and is_unmarked(html, heading)
    and (is_before_block or is_in_whole_offer)
    and every between in heading..=at {
      (between == heading or not html.nodes[between].is_heading_of(level))
        and every inner in between..html.nodes[between].end { html.nodes[inner].name != "h1" }
    }
}

spec fn is_unmarked(html: Document, at: Int) -> Bool {
  every outer in 0..at { not is_marked_around(html, outer, at) }
}

// The least that a heading's section has in it.
spec fn MainContent.reaches(self, heading: Announcement, at: Int) -> Bool {
  node = @html.nodes.get(heading.at) else return false
  is_before_block = every part in heading.at..=at {
    part == heading.at or not has_heading(@html, part, heading.level)
  }

  is_in_whole_offer = any offer in heading.at..=at {
    is_part_of_offer(@html, offer, at, heading.level)
  }

  node.name != "#erased"
    and heading.at <= at < @html.nodes[node.parent].end
    and (is_before_block or is_in_whole_offer)
    and every between in heading.at..=at {
      (between == heading.at or not @html.nodes[between].is_heading_of(heading.level))
        and not @holds_title(between)
    }
}

// Whether a node is part of an offer that has no heading of that level in it.
spec fn is_part_of_offer(html: Document, offer: Int, at: Int, level: Int) -> Bool {
  is_within(html, offer, at)
    and is_read_for_offers(html.nodes[offer])
    and not has_heading(html, offer, level)
}

spec fn has_heading(html: Document, element: Int, level: Int) -> Bool {
  node = html.nodes.get(element) else return false
  any inner in element..node.end { html.nodes[inner].is_heading_of(level) }
}

spec fn is_within(html: Document, outer: Int, at: Int) -> Bool {
  html.nodes.get(outer) is some(node) and outer <= at < node.end
}

spec fn MainContent.is_around_parent(self, outer: Int, inner: Int) -> Bool {
  node = @html.nodes.get(inner) else return false
  0 <= outer <= node.parent and @html.nodes[node.parent].end <= @html.nodes[outer].end
}
