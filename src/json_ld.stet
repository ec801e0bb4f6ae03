// A page's JSON-LD: objects that have a type and properties, and may refer to one another by id.
// Like a Document's nodes, the values are in one list, in source order.
import json
import ./document { Document, Node }
import ./markup { Position }
import ./schema { Items, last_segment }

// An object, a string, a number or a Boolean. A list is just several values of one property.
pub data Value {
  node: Int,           // The text of its script.
  position: Position,  // That of its "{", or else of the object that it's in.
  end: Int,            // The index that follows the last value inside it.
  is_object: Bool,
  text: Text = "",
  members: Map<Text, List<Int>> = Map(),
}

pub spec fn Value.is_written_in(self, html: Document) -> Bool {
  html.still_has(@node) and is_place_in(html.nodes[@node], @position)
}

pub type JsonLd {
  pub readonly values: List<Value>,
  pub readonly tops: List<Int>,        // The outermost objects.
  pub readonly unreadable: List<Int>,  // The script elements that aren't valid JSON.
  by_id: Map<Text, List<Int>> = Map(),
}

pub fn is_json_ld(node: Node) -> Bool {
  node.name == "script"
    and node.attribute("type").cut(';').0.trim().equals_no_case_ascii("application/ld+json")
}

pub fn JsonLd.new(html: Document) -> JsonLd {
  claim every value in result.values { value.is_written_in(html) }

  var graph = JsonLd { values: [], tops: [], unreadable: [] }
  for script in html.find_all(is_json_ld) {
    if html.children(script) is [text]
        and read_script(html, text, graph.values.size) is some(values) {
      graph.values.extend(values)
    } else {
      graph.unreadable.push(script)
    }
  }

  for at in 0..graph.values.size {
    is_top = if graph.tops.last() is some(top) { at >= graph.values[top].end } else { true }
    if is_top { graph.tops.push(at) }

    id = graph.id_of(at)
    if not (id.is_empty() or graph.is_reference(at)) { graph.by_id.get_or_insert(id, []).push(at) }
  }

  graph
}

// `first` is the index that the script's first value will have.
fn read_script(html: Document, node: Int, first: Int) -> List<Value>? {
  claim if result is some(values) {
    every value in values { value.is_written_in(html) }
  }

  text = html.nodes[node]
  if text.text.is_empty() { return none }

  options = json.Options { max_depth: 10_000, allow_duplicates: true }  // That's std's deepest.
  parsed = json.parse_with(text.text, options) catch _ { return none }
  var reader = Reader { node, first, places: [text.position] + braces_in(text) }
  _ = reader.add(parsed.root(), text.position)
  reader.values
}

// std/json doesn't say where an object is, but the nth to begin is at the nth "{" outside a string.
fn braces_in(text: Node) -> List<Position> {
  var braces = List<Position>(), position = text.position, is_quoted = false, is_escaped = false
  for char in text.text.trim_start().chars {
    if char == '{' and not is_quoted { braces.push(position) }
    if char == '"' and not is_escaped { is_quoted = not is_quoted }
    is_escaped = char == '\\' and not is_escaped
    if char == '\n' { position.line += 1 }
    position.column = if char == '\n' { 1 } else { position.column + 1 }
  }

  braces
}

// Whether a position is the start of a script's text, or one of its braces.
pub spec fn is_place_in(text: Node, position: Position) -> Bool {
  position == text.position or braces_in(text).has(position)
}

type Reader {
  node: Int,
  first: Int,
  places: List<Position>,  // The script's start, and then each of its braces.
  object_count: Int = 0,
  values: List<Value> = [],
}
  claim every value in @values { value.node == @node and @places.has(value.position) }

// Returns the index of the value, or of each one in a list.
fn Reader.add(edit self, written: json.Node, around: Position) -> List<Int> {
  proved require @places.has(around)
  claim @node == old @node and @places == old @places

  match written.value() {
    :object(members) => [@add_object(members)]
    :list(items) => {
      var added = List<Int>()
      for item in items { added.append(@add(item, around)) }
      added
    }
    :text(text) => [@push(around, text.trim())]

    // This writes 1.8e1 as 18, and rounds nothing.
    :number(number) => [@push(around, json.normalize(number) catch _ { panic("it was parsed") })]
    :bool(truth) => [@push(around, "{truth}")]
    :null => []
    :missing | :raw => panic("the whole script was parsed")
  }
}

fn Reader.add_object(edit self, take members: json.Members) -> Int {
  claim @node == old @node and @places == old @places

  @object_count += 1
  position = @places[@object_count]
  at = @push(position, "", is_object: true)
  for member in take members {
    added = @add(member.value, position)
    @values[at - @first].members.get_or_insert(member.name, []).append(added)
  }

  @values[at - @first].end = @first + @values.size
  at
}

fn Reader.push(edit self, position: Position, text: Str, is_object: Bool = false) -> Int {
  proved require @places.has(position)

  at = @first + @values.size
  @values.push(Value { node: @node, position, end: at + 1, is_object, text })
  at
}

// Returns a property's values without following any reference.
fn JsonLd.written(self, item: Int, property: Str) -> [Int] {
  if @values[item].members.get(property) is some(found) { found[..] } else { [] }
}

fn JsonLd.id_of(self, item: Int) -> Text {
  if @written(item, "@id").first() is some(id) { @values[id].text } else { "" }
}

// A reference may repeat the type of what it stands for.
fn JsonLd.is_reference(self, value: Int) -> Bool {
  members = @values[value].members
  members.has("@id") and members.all((name, _) => name is "@id" | "@type")
}

// Scripts may reuse an id, so a reference's own script comes first. A reference to an object that
// it's inside is a loop.
fn JsonLd.resolve(self, value: Int) -> List<Int> {
  if not @is_reference(value) { return [value] }

  targets = @by_id.get(@id_of(value)) else return []
  nearby = targets.filter(target => @values[target].node == @values[value].node)
  meant = if nearby.is_empty() { targets[..] } else { nearby[..] }
  meant.filter(target => not (target <= value < @values[target].end))
}

pub JsonLd is Items {
  fn values_of(self, item: Int, property: Str) -> List<Int> {
    Set.of(@written(item, property).flat_map(value => @resolve(value))).keys()
  }

  fn text_of(self, value: Int) -> Text { @values[value].text }
  fn is_item(self, value: Int) -> Bool { @values[value].is_object }

  fn is_a(self, item: Int, kind: Str) -> Bool {
    @written(item, "@type").any(value => last_segment(@values[value].text) == kind)
  }
}
