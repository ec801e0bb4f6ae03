import ./samples { offer_from }

fn item(wording: Str, link: Str = "", name: Str = "") -> Item {
  Item { id: "", title: "", name: [name], link, offer: offer_from(:feed, wording) }
}

fn page_of(name: Str, shown: [Str], claimed: [Str] = []) -> Page {
  offers = shown.map(wording => offer_from(:page, wording))
    + claimed.map(wording => offer_from(:microdata, wording))
  Page { file: name, title: name, name: [name], slugs: [name], offers }
}

fn amounts(comparison: Comparison) -> List<Int> {
  comparison.offers.filter_map(offer => offer.price?.amount.to_int(:down)).sorted()
}

fn outcome_of(wanted: Item) -> Outcome {
  kenya = page_of("kenya", ["SKU K SKU BOTH 250g $1", "1kg $2"])
  audit([wanted], [kenya, page_of("peru", ["SKU BOTH 250g $3"])]).outcomes[0]
}

test "an item finds its page by code, link or name" {
  wanted = each(
    item("SKU K", link: "/peru"),
    item("SKU BOTH", link: "/kenya"),
    item("250g", link: "https://shop.example/kenya?variant=1", name: "peru"),
    item("250g", name: "kenya"),
  )
  expect outcome_of(wanted) is :matched(comparison) and amounts(comparison) == [1]
}

test "an unmatched item has a reason" {
  expect outcome_of(item("250g", name: each("", "kenya decaf"))) is :unmatched(:no_page)
  expect outcome_of(item("SKU K 250g monthly")) is :unmatched(:no_variant(_))
  expect outcome_of(item("SKU K 1kg")) is :unmatched(:code_of_other_size(_))
  expect outcome_of(item("SKU BOTH 250g")) is :unmatched(:several_variants(_))
}

test "a page is compared with its microdata even where the feed is silent" {
  kenya = page_of("kenya", ["250g $1", "1kg $2"], ["250g filter $3", "250g espresso $4"])
  expect audit([], [kenya]).outside_feed.map(amounts) == [[1, 3], [1, 4], [2]]
}

test "two sizes that both round to a third aren't compared" {
  kenya = page_of("kenya", ["12 oz $1", "340g $2", "341g $3"])
  expect audit([], [kenya]).outside_feed.all(comparison => amounts(comparison) != [1, 2, 3])
}

table BagWord | text: Str {
  unsized     | ""
  small       | "340g"
  near        | "341g"
  imperial    | "12 oz"
  large       | "1kg"
}

table GrindWord | text: Str {
  unstated      | ""
  ground        | "ground"
  filter        | "filter"
  beans         | "beans"
}

table TermsWord | text: Str {
  once          | ""
  plan          | "subscribe"
  monthly       | "monthly"
  both          | "once, subscribe"
}

table CodeWord | text: Str {
  uncoded      | ""
  a            | "SKU A"
  b            | "SKU B"
}

type Drawn { source: Source, bag: BagWord, grind: GrindWord, terms: TermsWord, code: CodeWord }

test "every item is accounted for exactly once, and no offer on a page is lost" (
  drawn: List<Drawn>,
) {
  var items = List<Item>(), kenya = page_of("kenya", [])
  for line, parts in drawn {
    wording = [parts.bag.text, parts.grind.text, parts.terms.text, parts.code.text].join(", ")
    offer = offer_from(parts.source, wording, line)
    if parts.source == :feed {
      items.push(Item { ..item("", name: "kenya"), offer })
    } else {
      kenya.offers.push(offer)
    }
  }

  found = audit(items, [kenya])
  var compared = found.outside_feed.flat_map(comparison => comparison.offers)
  for outcome in found.outcomes {
    if outcome is :matched(comparison) {
      expect comparison.offers.size > 1
      compared.extend(comparison.offers)
    }
  }

  expect kenya.offers.all(offer => compared.has(offer))
  for at, wanted in items {
    expect compared.count(offer => offer == wanted.offer)
      == if found.outcomes[at] is :matched(_) { 1 } else { 0 }
  }
}
