import ./document { Document }
import ./samples { object, product, reference, script }

// Returns the names of the coffee's products, and of those that are in doubt.
fn names_in(json: Str) -> (List<Text>, List<Text>) {
  graph = JsonLd(Document.from_html(script(json)))
  found = Products(graph, ["kenya"], ["kenya-aa", ""])
  (found.own.map(at => graph.text(at, "name")), found.doubtful.map(at => graph.text(at, "name")))
}

fn own_in(objects: [Text]) -> List<Text> { names_in("[{objects.join(", ")}]").0.sorted() }

test "a product is found at the top, in a list or a graph, or as a main entity there" {
  kind = each("'Product'", "['Thing', 'ProductGroup']", "'http://schema.org/Product'")
  place = each("_", "[1, _]", `{'@graph': [_]}`, `[{'@graph': _}]`)
  kenya = "\{'@type': {kind}, 'name': 'Kenya'}"
  for (role, count) in [("_", 1), (`{'mainEntity': _}`, 1), (`{'itemReviewed': _}`, 0)] {
    expect names_in(place.replace("_", role.replace("_", kenya))).0.size == count
  }
}

test "a product is the coffee's by its name or its url" {
  for name in ["KENYA", "Kenya 250g", "Kenya - 1kg / Filter, monthly", "Kenya Espresso 250g"] {
    expect own_in([product(name)]) == [name]
  }

  for name in ["", "250g", "Kenya Decaf", "Kenya | Hilltop", "Peru"] {
    expect own_in([product(name), product(name, ["'url': '/products/peru'"])]) == []
    expect own_in([product(name, ["'url': '/products/Kenya-AA/?variant=2'"])]) == [name]
  }
}

test "a group's variants are the coffee's, whatever their names" {
  (group, bag) = ("'@id': 'group'", "'@id': 'bag'")
  (has_bag, in_group) = ("'hasVariant': {reference("bag")}", "'isVariantOf': {reference("group")}")
  objects: List<Text> = each(
    [product("Kenya", ["'hasVariant': [{product("Small")}]"])],
    [product("Small", ["'isVariantOf': {product("Kenya")}"])],
    [product("Kenya", [has_bag]), product("Small", [bag])],
    [product("Small", [in_group]), product("Kenya", [group])],
    [product("Kenya", [group, has_bag]), product("Small", [bag, has_bag.replace("bag", "group")])],
  )
  expect own_in(objects + [product("Peru")]) == ["Kenya", "Small"]
}

test "a related or listed product is never the coffee's, and nor are its variants" {
  holder = each(
    product("Kenya", ["'@id': 'main'", "'isRelatedTo': _"]),
    product("Kenya", ["'@id': 'main'", "'isSimilarTo': [_]", "'hasVariant': {reference("other")}"]),
    "{product("Kenya")}, {object("ItemList", ["'itemListElement': [_]"])}",
    "{product("Kenya")}, {object("ItemList", [`'itemListElement': {'item': _}`])}",
  )
  other = product("Kenya 1kg", ["'@id': 'other'", "'isVariantOf': {reference("main")}"])
  variant = product("Kenya 2kg", ["'isVariantOf': {reference("other")}"])
  expect own_in([holder.replace("_", other), variant, reference("other")]) == ["Kenya"]
  expect own_in([other, variant, holder.replace("_", reference("other"))]) == ["Kenya"]
}

test "a related product that points back doesn't disown the coffee" {
  kenya = product("Kenya", ["'@id': 'main'", "'isRelatedTo': _"])
  peru = product("Peru", ["'@id': 'other'", "'isRelatedTo': {reference("main")}"])
  namesake = peru.replace("Peru", "Kenya 1kg")
  expect own_in([kenya.replace("_", reference("other")), peru]) == ["Kenya"]
  expect own_in([kenya.replace("_", namesake)]) == ["Kenya"]

  // Side by side, there's no telling which is the related one.
  expect own_in([kenya.replace("_", reference("other")), namesake]) == []
}

test "if no product is the coffee's, those with offers or variants are in doubt" {
  others = [
    product("Sold", [`'offers': {}`]),
    product("Group", ["'hasVariant': {product("Kenya", [`'offers': {}`])}"]),
    product("Bare", ["'offers': [{reference("nowhere")}]"]),
  ].join(", ")
  expect names_in("[{others}]") == ([], ["Sold", "Group"])
  expect names_in("[{others}, {product("Kenya")}]") == (["Kenya"], [])
}
