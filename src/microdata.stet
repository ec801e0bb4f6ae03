// HTML's microdata: items that have a type and properties, whose values may be other items.
import ./document { Document, Node }
import ./schema { Items, last_segment }

pub type Microdata { pub readonly html: read Document, by_id: Map<Text, Int> }

pub fn Microdata.new(html: Document) -> Microdata {
  var by_id = Map<Text, Int>()
  for at, node in reverse html.nodes {
    if node.attributes.get("id") is some(id) { by_id[id] = at }
  }

  Microdata { html, by_id }
}

// `name` is the last part of a type's address, as in https://schema.org/Offer.
pub fn has_type(node: Node, name: Str) -> Bool {
  node.attribute("itemtype").words().any(address => last_segment(address) == name)
}

pub fn is_product(node: Node) -> Bool {
  ["Product", "ProductGroup", "ProductModel", "IndividualProduct"].any(name => has_type(node, name))
}

fn is_property(node: Node, name: Str) -> Bool {
  claim if result { not node.is_emptied() }

  node.attribute("itemprop").words().has(name)
}

pub fn is_offer(node: Node) -> Bool { is_property(node, "offers") or has_type(node, "Offer") }

// Returns the Offer that has a product as its itemOffered, unless that's some item's own offer.
pub fn offer_around(html: Document, product: Int) -> Int? {
  claim if result is some(at) { html.still_has(at) }

  if html.nodes[product].attribute("itemprop") != "itemOffered" { return none }

  at = try html.closest(html.nodes[product].parent, node => node.attributes.has("itemscope"))
  node = html.nodes[at]
  is_free = node.attributes.has("itemscope") and node.attribute("itemprop") != "offers"
  if is_free and has_type(node, "Offer") { at } else { none }
}

// Returns the elements that give an item's property. A nested item's properties are its own.
pub fn Microdata.property(self, item: Int, name: Str) -> List<Int> {
  claim every at in result { @gives(at, name) }

  referenced = @html.nodes[item].attribute("itemref").words().filter_map(id => @by_id.get(id))
  var found = List<Int>()
  for start in @html.children(item) + referenced {
    invariant every each in found { @gives(each, name) }

    var at = start
    while at < @html.nodes[start].end {
      node = @html.nodes[at]
      if at != item and is_property(node, name) { found.push(at) }
      at = if node.attributes.has("itemscope") { node.end } else { at + 1 }
    }
  }

  found.sort()
  prove every each in found { @gives(each, name) }
  found.dedup()
  found
}

pub spec fn Microdata.gives(self, element: Int, name: Str) -> Bool {
  @html.still_has(element) and is_property(@html.nodes[element], name)
}

// HTML allows `content` only on meta, but search engines accept it on any element.
pub fn Microdata.value(self, element: Int) -> Text {
  node = @html.nodes[element]
  if node.attributes.get("content") is some(content) { return content.trim() }

  match node.name[..] {
    "a" | "area" | "link" => node.attribute("href").trim()
    "data" | "meter" => node.attribute("value").trim()
    else => @html.text_in(element)
  }
}

pub Microdata is Items {
  fn values_of(self, item: Int, property: Str) -> List<Int> { @property(item, property) }
  fn text_of(self, value: Int) -> Text { @value(value) }
  fn is_item(self, value: Int) -> Bool { @html.nodes[value].attributes.has("itemscope") }
  fn is_a(self, item: Int, kind: Str) -> Bool { has_type(@html.nodes[item], kind) }
}
