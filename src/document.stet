// An HTML or XML document as a tree. The nodes are in one list, in source order, so a node's
// descendants are a range of it, and no depth of nesting needs recursion.
import ./markup { Event, Markup, Position }
import ./vocabulary { words_of }

pub data Node {
  name: Text,  // A tag's name, or else #document, #text or #erased.
  attributes: Map<Text, Text> = Map(),
  text: Text = "",
  position: Position,
  parent: Int,  // The root is its own parent.
  end: Int,     // The index that follows this node's last descendant.
}

pub type Document { pub readonly nodes: List<Node> }
  // Each node's range begins with itself, and is within its parent's.
  claim every at, node in @nodes { 0 <= node.parent <= at < node.end <= @nodes.size }
  claim every node in @nodes { node.end <= @nodes[node.parent].end }

pub const root = 0

pub fn Document.from_html(source: [u8]) -> Document { build(Markup.html_events(source), :html) }
pub fn Document.from_xml(source: [u8]) -> Document { build(Markup.xml_events(source), :xml) }

// A node counts as containing itself.
pub fn Document.contains(self, outer: Int, inner: Int) -> Bool {
  outer <= inner < @nodes[outer].end
}

pub fn Document.children(self, parent: Int) -> List<Int> {
  var children = List<Int>(), at = parent + 1
  while at < @nodes[parent].end {
    children.push(at)
    at = @nodes[at].end
  }

  children
}

// Returns all the text inside a node, with each run of white space as one space.
pub fn Document.text_in(self, at: Int) -> Text {
  text = @nodes[at..@nodes[at].end].map(node => node.text[..]).join("")
  words_of(text).join(" ")
}

// Like `text_in`, but words in neighboring elements don't run together.
pub fn Document.spaced_text_in(self, at: Int) -> Text { @spaced_text(at, @nodes[at].end) }

pub fn Document.spaced_text(self, start: Int, end: Int) -> Text {
  @nodes[start..end].map(node => node.text[..]).join(" ")
}

// Returns the part of `indexes`, which has to be sorted, that's inside a node.
pub fn Document.those_in(self, outer: Int, indexes: [Int]) -> [Int] {
  end = @nodes[outer].end
  indexes[indexes.partition_point(at => at < outer)..indexes.partition_point(at => at < end)]
}

pub fn Document.find_all(self, accepts: fn(Node) -> Bool) -> List<Int> {
  claim every at in result { 0 <= at < @nodes.size and accepts(@nodes[at]) }
  claim every at, node in @nodes {
    if accepts(node) { result.has(at) }
  }

  var found = List<Int>()
  for at, node in @nodes {
    if accepts(node) { found.push(at) }
  }

  found
}

// Returns the nearest of a node and its ancestors that passes the test.
pub fn Document.closest(self, start: Int, accepts: fn(Node) -> Bool) -> Int? {
  var at = start
  while at != root {
    if accepts(@nodes[at]) { return at }
    at = @nodes[at].parent
  }

  none
}

// Returns the largest node around `start` that doesn't contain `other`.
pub fn Document.apart_from(self, other: Int, start: Int) -> Int {
  var at = start
  while not @contains(@nodes[at].parent, other) { at = @nodes[at].parent }
  at
}

// Empties a node and all that's inside it. Every index stays valid.
pub fn Document.erase(edit self, outer: Int) {
  claim @is_erased_in(old self, outer, (old @nodes)[outer].end)

  @erase_range(outer, @nodes[outer].end)
}

pub fn Document.erase_range(edit self, start: Int, end: Int) {
  claim @is_erased_in(old self, start, end)

  for at in start..end {
    @nodes[at] = Node { ..@nodes[at], name: "#erased", attributes: Map(), text: "" }
  }
}

// Just that range has been emptied.
pub spec fn Document.is_erased_in(self, before: Document, start: Int, end: Int) -> Bool {
  @is_left_of(before) and every at, node in @nodes {
    if start <= at < end { node.is_emptied() } else { identical(node, before.nodes[at]) }
  }
}

// Each node is in its place, and is either as it was or emptied.
pub spec fn Document.is_left_of(self, before: Document) -> Bool {
  @nodes.size == before.nodes.size and every at, node in @nodes {
    was = before.nodes[at]
    node.position == was.position
      and node.parent == was.parent
      and node.end == was.end
      and (node.is_emptied() or identical(node, was))
  }
}

pub spec fn Node.is_emptied(self) -> Bool {
  @name == "#erased" and @attributes.is_empty() and @text.is_empty()
}

pub spec fn Document.still_has(self, at: Int) -> Bool {
  @nodes.get(at) is some(node) and not node.is_emptied()
}

pub fn Document.is_erased(self, at: Int) -> Bool { @nodes[at].name == "#erased" }

// Whether a class or the id has one of `words` in it, as "product__sale-price" has "sale price".
// A class such as "has-sale-price" describes something else, and doesn't count.
pub fn Node.is_marked(self, words: [Str], splits_camel_case: Bool = false) -> Bool {
  written = "{@attribute("class")} {@attribute("id")}"
  var names = written.lower_ascii()
  if splits_camel_case and names != written { names.add(" {hyphenate(written)}") }

  names.words().any(name => {
    spaced = " {name.replace("_", " ").replace("-", " ")} "
    words.any(word => {
      (before, some(_)) = spaced.cut_text(" {word} ") else return false
      not before.words().any(each => each is "has" | "with" | "no")
    })
  })
}

// Writes relatedItems as related-items.
fn hyphenate(name: Str) -> Text {
  var hyphenated = "", follows_lower = false
  for char in name.chars {
    if follows_lower and char is 'A'..='Z' { hyphenated.push('-') }
    hyphenated.push_char(char.lower_ascii())
    follows_lower = char is 'a'..='z'
  }

  hyphenated
}

// A missing attribute reads as empty.
pub fn Node.attribute(self, name: Str) -> Str {
  if @attributes.get(name) is some(value) { value } else { "" }
}

pub fn Node.heading_level(self) -> Int? {
  if @name is "h1" | "h2" | "h3" | "h4" | "h5" | "h6" { @name[1..].to_int() } else { none }
}

// Whether this is a heading of that level or a higher one, as an h2 is for level 3.
pub fn Node.is_heading_of(self, level: Int) -> Bool {
  @heading_level() is some(own) and own <= level
}

type Syntax = html | xml

// `open` lists the elements that haven't ended yet, from the root down.
type Builder { nodes: List<Node>, open: List<Int> }
  claim every at, node in @nodes { 0 <= node.parent <= at < node.end <= @nodes.size }
  claim every at in @open { 0 <= at < @nodes.size }
  claim every depth, at in @open { @nodes[at].parent == @open[max(depth - 1, 0)] }
  claim every at, node in @nodes {
    @open.has(node.parent) or (not @open.has(at) and node.end <= @nodes[node.parent].end)
  }

fn build(take events: List<Event>, syntax: Syntax) -> Document {
  top = Node { name: "#document", position: Position { line: 1, column: 1 }, parent: root, end: 1 }
  var tree = Builder { nodes: [top], open: [root] }
  for event in take events {
    match take event {
      :start(tag, position) => {
        if syntax == :html { tree.end_implied_by(tag.name) }
        is_empty = syntax == :html and is_void(tag.name)
        tree.add(tag.name, position, attributes: tag.attributes, stays_open: not is_empty)
      }
      :text(text, position) => tree.add("#text", after_spaces(position, text), text: text)
      :end(name) => tree.end_named(name)
    }
  }

  tree.end_from(0)
  Document { nodes: tree.nodes }
}

fn Builder.add(
  edit self,
  name: Str,
  position: Position,
  take attributes: Map<Text, Text> = Map(),
  take text: Text = "",
  stays_open: Bool = false,
) {
  at = @nodes.size
  parent = @open.last() else panic("the root stays open")
  @nodes.push(Node { name, attributes, text, position, parent, end: at + 1 })
  if stays_open { @open.push(at) }
}

fn Builder.end_from(edit self, depth: Int) {
  claim @open.size == depth

  ended = @open.split_off(depth)
  for done, at in ended {
    invariant every index, node in @nodes {
      node.parent == (old @nodes)[index].parent
        and node.end == if ended[..done].has(index) { @nodes.size } else { (old @nodes)[index].end }
    }

    @nodes[at].end = @nodes.size
  }
}

// As in a browser, an end tag with no open element is ignored.
fn Builder.end_named(edit self, name: Str) {
  depth = @open.find_last_where(at => at != root and @nodes[at].name == name) else return
  @end_from(depth)
}

// Ends the elements whose end tags HTML lets an author leave out before this start tag.
fn Builder.end_implied_by(edit self, next: Str) {
  depth = @open.find_last_where(at => not is_within_item(@nodes[at].name))
    else panic("the root stays open")
  if is_ended_by(@nodes[@open[depth]].name, next) { @end_from(depth) }

  while @open.last() is some(at) and is_ended_by(@nodes[at].name, next) {
    @end_from(@open.size - 1)
  }
}

// Such an element ends with the item or the cell that it's in.
fn is_within_item(name: Str) -> Bool {
  name is "a" | "b" | "em" | "font" | "i" | "label" | "p" | "small" | "span" | "strong" | "u"
}

fn is_ended_by(open: Str, next: Str) -> Bool {
  match open {
    "head" => not (is_void(next) or next is "title" | "script" | "style" | "noscript" | "template")
    "p" => is_block(next)
    "li" => next == "li"
    "dt" | "dd" => next is "dt" | "dd"
    "option" => next is "option" | "optgroup"
    "optgroup" => next == "optgroup"
    "td" | "th" => next is "td" | "th" | "tr" | "tbody" | "tfoot"
    "tr" | "caption" | "colgroup" => next is "tr" | "thead" | "tbody" | "tfoot"
    "thead" | "tbody" => next is "tbody" | "tfoot"
    else => false
  }
}

fn is_void(name: Str) -> Bool {
  name is "area" | "base" | "br" | "col" | "embed" | "hr" | "img" | "input" | "link" | "meta"
    | "source" | "track" | "wbr"
}

pub fn is_block(name: Str) -> Bool {
  name is "address" | "article" | "aside" | "blockquote" | "body" | "caption" | "dd" | "details"
    | "div" | "dl" | "dt" | "fieldset" | "figcaption" | "figure" | "footer" | "form" | "h1" | "h2"
    | "h3" | "h4" | "h5" | "h6" | "header" | "hr" | "legend" | "li" | "main" | "nav" | "ol" | "p"
    | "pre" | "section" | "summary" | "table" | "tbody" | "td" | "tfoot" | "th" | "thead" | "tr"
    | "ul"
}

// A text's position is that of its first visible character, which is where a reader would look.
fn after_spaces(start: Position, text: Str) -> Position {
  var line = start.line, column = start.column
  for byte in text.bytes[..text.size - text.trim_start().size] {
    if byte == '\n' { line += 1 }
    column = if byte == '\n' { 1 } else { column + 1 }
  }

  Position { line, column }
}
