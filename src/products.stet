// Finds which of the products in a page's JSON-LD are its coffee.
import ./address { slug }
import ./description { Description, describe, describe_title }
import ./json_ld { JsonLd }
import ./schema { Items }

pub type Products {
  pub readonly own: List<Int>,
  pub readonly doubtful: List<Int>,  // Those that sell something, if none is the coffee's.
  pub readonly related: Set<Int>,    // Each related product and ItemList, and all that's in them.
  groups: Links,
}

// Leads from a variant to its groups, or from a group to its variants.
type Links = Map<Int, List<Int>>

// `coffee` has the words of its name, and a url that ends in one of `slugs` leads to its page.
pub fn Products.new(graph: JsonLd, coffee: [Text], slugs: [Text]) -> Products {
  var groups = Links(), variants = Links()
  for at in 0..graph.values.size {
    pairs = graph.values_of(at, "hasVariant").map(variant => (at, variant))
      + graph.values_of(at, "isVariantOf").map(group => (group, at))
    for (group, variant) in pairs {
      groups.get_or_insert(variant, []).push(group)
      variants.get_or_insert(group, []).push(variant)
    }
  }

  found = top_products(graph)
  with_groups = found + found.flat_map(at => graph.values_of(at, "isVariantOf"))
  named = with_groups.filter(at => is_for_coffee(graph, at, coffee, slugs))
  related = find_related(graph, named, variants)
  own = reach(named.filter(at => not related.has(at)), group => {
    follow(variants, group).filter(at => not related.has(at))
  })

  doubtful = found.filter(at => {
    own.is_empty() and (variants.has(at) or not graph.values_of(at, "offers").is_empty())
  })

  Products { own: own.keys(), doubtful, related, groups }
}

// Returns the groups that a product is in, from the nearest outward.
pub fn Products.groups_of(self, product: Int) -> List<Int> {
  reach([product], at => follow(@groups, at)).keys()[1..]
}

fn follow(links: Links, at: Int) -> List<Int> { links.get(at) else [] }

// Returns `starts` and all that they lead to, nearest first, even if the links loop.
fn reach(starts: [Int], next: fn(Int) -> List<Int>) -> Set<Int> {
  var reached = Set<Int>(), frontier = copy starts
  while not frontier.is_empty() {
    for at in replace(edit frontier, []) {
      if reached.has(at) { continue }

      reached.add(at)
      frontier.append(next(at))
    }
  }

  reached
}

fn top_products(graph: JsonLd) -> List<Int> {
  outer = graph.tops + graph.tops.flat_map(at => graph.values_of(at, "@graph"))
  all = Set.of(outer + outer.flat_map(at => graph.values_of(at, "mainEntity")))
  all.keys().filter(at => graph.is_a(at, "Product") or graph.is_a(at, "ProductGroup")).sorted()
}

fn is_for_coffee(graph: JsonLd, product: Int, coffee: [Text], slugs: [Text]) -> Bool {
  address = slug(graph.text(product, "url"))
  after_coffee(graph.text(product, "name"), coffee) is not none
    or (not address.is_empty() and slugs.has(address))
}

// If a name is the coffee's, this describes any grind that runs on from it, as in "Kenya Filter".
pub fn after_coffee(name: Str, coffee: [Text]) -> Description? {
  words = describe_title(name).name
  if coffee.is_empty() or words.first_items(coffee.size) != coffee { return none }

  rest = describe(words[coffee.size..].join(" "))
  if rest.name.is_empty() { Description { grinds: rest.grinds } } else { none }
}

// `named` are the products that have the coffee's name or address.
fn find_related(graph: JsonLd, named: [Int], variants: Links) -> Set<Int> {
  var starts = List<Int>()
  for at in 0..graph.values.size {
    if graph.is_a(at, "ItemList") { starts.push(at) }
    for other in relations_of(graph, at) {
      // Another coffee that only points back at this one is a loop.
      loops_back = not named.has(at) and named.has(other) and relations_of(graph, other).has(at)
      if not loops_back { starts.push(other) }
    }
  }

  reach(starts, at => {
    graph.values[at].members.values().join([])
      + graph.values_of(at, "itemListElement")
      + graph.values_of(at, "item")
      + follow(variants, at)
  })
}

fn relations_of(graph: JsonLd, product: Int) -> List<Int> {
  graph.values_of(product, "isRelatedTo") + graph.values_of(product, "isSimilarTo")
}
