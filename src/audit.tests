import ./samples { offer_from }

fn item(wording: Str, link: Str = "", name: Str = "") -> Item {
  Item { id: "", title: "", name: [name], link, offer: offer_from(:feed, wording) }
}

fn page_of(name: Str, shown: [Str], claimed: [Str] = []) -> Page {
  offers = shown.map(wording => offer_from(:page, wording))
    + claimed.map(wording => offer_from(:microdata, wording))
  Page { file: name, title: name, name: [name], slugs: [name], offers }
}

fn amounts(comparison: Comparison) -> List<Int> {
  comparison.offers.filter_map(offer => offer.price?.amount.to_int(:down)).sorted()
}

fn outcome_of(wanted: Item) -> Outcome {
  kenya = page_of("kenya", ["SKU K SKU BOTH 250g $1", "1kg $2"])
  audit([wanted], [kenya, page_of("peru", ["SKU BOTH 250g $3"])]).outcomes[0]
}

test "an item finds its page by code, link or name" {
  wanted = each(
    item("SKU K", link: "/peru"),
    item("SKU BOTH", link: "/kenya"),
    item("250g", link: "https://shop.example/kenya?variant=1", name: "peru"),
    item("250g", name: "kenya"),
  )
  expect outcome_of(wanted) is :matched(comparison) and amounts(comparison) == [1]
}

test "an unmatched item has a reason" {
  expect outcome_of(item("250g", name: each("", "kenya decaf"))) is :unmatched(:no_page)
  expect outcome_of(item("SKU K 250g monthly")) is :unmatched(:no_variant(_))
  expect outcome_of(item("SKU K 1kg")) is :unmatched(:code_of_other_size(_))
  expect outcome_of(item("SKU BOTH 250g")) is :unmatched(:several_variants(_))
}

test "a page is compared with its microdata even where the feed is silent" {
  kenya = page_of("kenya", ["250g $1", "1kg $2"], ["250g filter $3", "250g espresso $4"])
  expect audit([], [kenya]).outside_feed.map(amounts) == [[1, 3], [1, 4], [2]]
}

test "two sizes that both round to a third aren't compared" {
  kenya = page_of("kenya", ["12 oz $1", "340g $2", "341g $3"])
  expect audit([], [kenya]).outside_feed.all(comparison => amounts(comparison) != [1, 2, 3])
}

table BagWord | text: Str {
  unsized     | ""
  small       | "340g"
  near        | "341g"
  imperial    | "12 oz"
  large       | "1kg"
}

table GrindWord | text: Str {
  unstated      | ""
  ground        | "ground"
  filter        | "filter"
  beans         | "beans"
}

table TermsWord | text: Str {
  once          | ""
  plan          | "subscribe"
  monthly       | "monthly"
  both          | "once, subscribe"
}

table CodeWord | text: Str {
  uncoded      | ""
  a            | "SKU A"
  b            | "SKU B"
}

type Drawn { source: Source, bag: BagWord, grind: GrindWord, terms: TermsWord, code: CodeWord }

test "every item is accounted for exactly once, and no offer on a page is lost" (
  drawn: List<Drawn>,
) {
  var items = List<Item>(), kenya = page_of("kenya", [])
  for line, parts in drawn {
    wording = [parts.bag.text, parts.grind.text, parts.terms.text, parts.code.text].join(", ")
    offer = offer_from(parts.source, wording, line)
    if parts.source == :feed {
      items.push(Item { ..item("", name: "kenya"), offer })
    } else {
      kenya.offers.push(offer)
    }
  }

  found = audit(items, [kenya])
  var compared = found.outside_feed.flat_map(comparison => comparison.offers)
  for outcome in found.outcomes {
    if outcome is :matched(comparison) {
      expect comparison.offers.size > 1
      compared.extend(comparison.offers)
    }
  }

  expect kenya.offers.all(offer => compared.has(offer))
  for at, wanted in items {
    expect compared.count(offer => offer == wanted.offer)
      == if found.outcomes[at] is :matched(_) { 1 } else { 0 }
  }
}

type Sold { is_claimed: Bool, is_large: Bool, grind: GrindWord, plan: Plan }

table Plan     | text: Str {
  once         | ""
  any_interval | "subscribe"
  weekly       | "weekly"
  monthly      | "monthly"
}

// The offers that may stand for a 250 g item, from the best down, as NOTES.md has it.
fn stand_ins(grind: GrindWord, plan: Plan) -> List<(GrindWord, Plan)> {
  wider: List<GrindWord> = if grind == :beans { [:unstated] } else { [:ground, :unstated] }
  plans: List<Plan> = if plan == :once { [:once] } else { [plan, :any_interval] }
  plans.map(terms => (grind, terms)) + plans.flat_map(terms => wider.map(other => (other, terms)))
}

test "an item is compared with just the most specific offer in each source" (
  drawn: List<Sold>,
  has_codes: Bool,
) {
  sold = Set.of(drawn).keys()
  var kenya = page_of("kenya", [])
  for at, one in sold {
    size = if one.is_large { "1kg" } else { "250g" }
    code = if has_codes { "SKU {size}-{one.grind.name}-{one.plan.name}" } else { "" }
    wording = "{code}, {size}, {one.grind.text}, {one.plan.text}, ${at}"
    kenya.offers.push(offer_from(if one.is_claimed { :microdata } else { :page }, wording))
  }

  for grind in [GrindWord.filter, :beans] {
    for plan in [Plan.once, :monthly] {
      expected = [false, true].filter_map(is_claimed => {
        stand_ins(grind, plan)
          .filter_map(pair => sold.find(Sold {
            is_claimed,
            is_large: false,
            grind: pair.0,
            plan: pair.1,
          }))
          .first()
      })

      wanted =
        item("SKU 250g-{grind.name}-{plan.name}, 250g, {grind.text}, {plan.text}", name: "kenya")
      match audit([wanted], [kenya]).outcomes[0] {
        :matched(comparison) => expect amounts(comparison) == expected.sorted()
        :unmatched(reason) => expect expected.is_empty() and reason is :no_variant(_)
      }
    }
  }
}

test "offers under unrelated codes that can't be paired are listed" {
  kenya =
    page_of("kenya", ["SKU A 250g $18", "SKU B 250g $18"], ["SKU C 250g $11", "SKU D 250g $11"])
  expect audit([], [kenya]).undecided.size == 4
}

type Shelf = List<Sold> where it.size <= 30

test "without a feed, an offer that the other source may share is compared or listed" (
  drawn: Shelf,
  has_codes: Bool,
) {
  var kenya = page_of("kenya", [])
  for at, one in drawn {
    size = if one.is_large { "1kg" } else { "250g" }
    code = if has_codes { "SKU {at}" } else { "" }
    wording = "{code}, {size}, {one.grind.text}, {one.plan.text}, ${at}"
    kenya.offers.push(offer_from(if one.is_claimed { :microdata } else { :page }, wording, at))
  }

  found = audit([], [kenya])
  for offer in kenya.offers {
    is_shared =
      kenya.offers.any(other => other.source != offer.source and other.variant == offer.variant)
    is_compared = found.outside_feed.any(one => one.spans_sources() and one.offers.has(offer))
    is_listed = found.undecided.any(problem => problem.location == offer.location)
    expect not (is_compared and is_listed)
    if is_shared { expect is_compared or is_listed }
  }
}
