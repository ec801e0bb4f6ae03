import ./samples { offer_from }

// Returns the amounts of the offers that a feed item is matched with. OTHER is another item's code.
fn matched(item: Str, page: [Str] = [], microdata: [Str] = [], json_ld: [Str] = []) -> List<Int> {
  wanted = offer_from(:feed, item)
  offers = page.map(wording => offer_from(:page, wording))
    + microdata.map(wording => offer_from(:microdata, wording))
    + json_ld.map(wording => offer_from(:json_ld, wording))
  across_sizes = codes_across_sizes(offers + [wanted])
  in_own_source = Set.of(wanted.codes + ["OTHER"])
  across_variants = Set.of(codes_across_variants(offers, in_own_source))
  found = search(wanted, offers, Codes { across_sizes, across_variants, in_own_source })
  found.comparison.offers.filter_map(offer => offer.price?.amount.to_int(:down)).sorted()
}

test "without a code, size, grind and terms all have to fit" {
  page = ["340g filter $1", "340g espresso $2", "1kg filter $3", "340g filter monthly $4"]
  expect matched("12 oz filter", page) == [1]
  expect matched("12 oz filter subscription", page) == [4]
  expect matched(each("500g filter", "340g Turkish", "1kg filter monthly", "filter"), page) == []
}

test "a feed item links a row that has only a size to microdata that has only a code" {
  expect matched("SKU A 250g", ["250g $1", "1kg $2"], ["SKU A $3", "SKU B $4"]) == [1, 3]
  expect matched("SKU A", ["250g $1", "1kg $2"], ["SKU A 1kg $3"]) == [2, 3]
  expect matched("SKU A", ["SKU A SKU B $1"], ["SKU B $2"]) == [1, 2]
}

test "a shared code doesn't cross sizes or terms" {
  offers = ["SKU K 250g $1", "SKU K 1kg $2", "SKU K 250g monthly $3"]
  expect matched("SKU K 250g", offers, ["SKU K $4"]) == [1]
  expect matched("SKU K", offers) == []
}

test "a price for any grind applies unless the grind has its own" {
  expect matched("250g filter", ["250g $1", "250g espresso $2"]) == [1]
  expect matched("250g espresso", ["250g $1", "250g espresso $2", "250g ground $3"]) == [2]
  expect matched("250g filter", ["250g $1", "250g whole bean $2", "250g ground $3"]) == [3]
  expect matched("250g filter", microdata: ["SKU OTHER 250g $1"]) == []
}

test "an item that fits several variants isn't matched" {
  expect matched("250g", ["250g filter $1", "250g espresso $2"]) == []
  expect matched("250g", ["250g filter $1"], ["250g espresso $2"]) == []
  expect matched("250g", ["SKU LIGHT 250g $1", "SKU DARK 250g $2"]) == []
  expect matched("250g subscription", ["250g weekly $1", "250g monthly $2"]) == []
  expect matched("SKU K", ["SKU K $1", "SKU K $2"]) == []
}

test "a variant that's shown twice is compared in both places" {
  expect matched("250g", ["250g $1", "0.25 kg $2"]) == [1, 2]
  expect matched("SKU K 250g", ["250g $1", "SKU K 250g $2"]) == [1, 2]
}

test "a loosely converted size isn't compared with another" {
  expect matched("SKU K 250g", ["SKU K 1kg (2 lb) $55"]) == []
}

test "a code joins two wordings just if they have a size in common, or one names none" {
  sizes = ["250g", "500g", "1kg"]
  in_feed = sizes.filter(_ => each(false, true))
  on_page = sizes.filter(_ => each(false, true))
  may_be_one = in_feed.is_empty() or on_page.is_empty() or in_feed.any(size => on_page.has(size))
  found = matched("SKU K {in_feed.join(" or ")}", ["SKU K {on_page.join(" or ")} $1"])
  expect (in_feed, on_page, not found.is_empty()) == (in_feed, on_page, may_be_one)
}

test "JSON-LD is enough to match an item, but not with another size or a subscription" {
  offers = ["SKU K 250g $1", "SKU K 1kg $2", "SKU K 250g monthly $3"]
  expect matched(each("SKU K 250g", "250g"), json_ld: offers) == [1]
}

test "codes lead from source to source, in any order" {
  chain = ["SKU A SKU B $1", "SKU B SKU C $2", "SKU C $3"]
  (first, step) = (each(0..3), each(1, 2))
  (second, third) = ((first + step) % 3, (first + 2 * step) % 3)
  expect matched("SKU A", [chain[first]], [chain[second]], [chain[third]]) == [1, 2, 3]
}

test "a variant that JSON-LD gives twice is compared in both places, however each knows it" {
  ways = ["SKU K", "SKU GTIN", "250g filter", "SKU K 250g filter"]
  (first, second) = (ways[each(0..4)], ways[each(0..4)])
  offers = ["{first} $1", "{second} $2", "SKU OTHER $3", "250g espresso $4", "1kg filter $5"]
  expect matched("SKU K SKU GTIN 250g filter", json_ld: offers.map(offer => offer[..])) == [1, 2]
}

test "JSON-LD's offers for two variants aren't taken for one" {
  expect matched("SKU K 250g", json_ld: ["SKU K $1", "250g filter $2"]) == [1]
  expect matched("SKU K 250g filter", json_ld: ["SKU K $1", "250g $2", "250g filter $3"]) == [1, 3]
  expect matched("SKU K 250g", json_ld: ["SKU K SKU A $1", "SKU K SKU B $2"]) == []
  expect matched("250g", json_ld: ["SKU LIGHT 250g $1", "SKU DARK 250g $2"]) == []
}

test "an offer that's found by its size lends its code to JSON-LD, or from it" {
  (sized, coded) = (["SKU A 250g $1", "SKU B 1kg $2"], ["SKU A $3", "SKU B $4"])
  expect matched("250g", microdata: sized, json_ld: coded) == [1, 3]
  expect matched("250g", microdata: coded, json_ld: sized) == [1, 3]
}

test "a part number that two variants share doesn't lead from one to the other" {
  (own, other) = ("SKU K SKU KENYA $1", "SKU OTHER SKU KENYA $2")
  expect matched("SKU K 250g", microdata: [other], json_ld: [own]) == [1]
  expect matched("SKU K 250g", microdata: [own], json_ld: [other]) == [1]
  expect matched("SKU K 250g", [], ["SKU KENYA $3"], [own, "SKU B SKU KENYA $2"]) == [1]
}
