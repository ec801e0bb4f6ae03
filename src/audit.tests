import ./samples { item_from, offer_from }

fn feed_item_for(wording: Str, link: Str = "", name: Str = "") -> Item {
  item_from(offer_from(:feed, wording), name, link)
}

fn page_of(name: Str, shown: [Str], microdata: [Str] = []) -> Page {
  offers = shown.map(wording => offer_from(:page, wording))
    + microdata.map(wording => offer_from(:microdata, wording))
  Page { file: name, title: name, name: [name], slugs: [name], offers }
}

fn amounts(comparison: Comparison) -> List<Int> {
  comparison.offers.filter_map(offer => offer.price?.amount.to_int(:down)).sorted()
}

fn outcome_of(wanted: Item) -> Outcome {
  kenya = page_of("kenya", ["SKU K SKU BOTH 250g $1", "1kg $2"])
  audit([wanted], [kenya, page_of("peru", ["SKU BOTH 250g $3"])]).outcomes[0]
}

test "an item finds its page by code, link or name" {
  wanted = each(
    feed_item_for("SKU K", link: "/peru"),
    feed_item_for("SKU BOTH", link: "/kenya"),
    feed_item_for("250g", link: "https://shop.example/kenya?variant=1", name: "peru"),
    feed_item_for("250g", name: "kenya"),
  )
  expect outcome_of(wanted) is :matched(comparison) and amounts(comparison) == [1]
}

test "an unmatched item has a reason" {
  expect outcome_of(feed_item_for("250g", name: each("", "kenya decaf"))) is :unmatched(:no_page)
  expect outcome_of(feed_item_for("SKU K 250g monthly")) is :unmatched(:no_variant(_))
  expect outcome_of(feed_item_for("SKU K 1kg")) is :unmatched(:code_of_other_size(_))
  expect outcome_of(feed_item_for("SKU BOTH 250g")) is :unmatched(:several_variants(_))
}

test "a page is compared with its microdata even where the feed is silent" {
  kenya = page_of("kenya", ["250g $1", "1kg $2"], ["250g filter $3", "250g espresso $4"])
  expect audit([], [kenya]).outside_feed.map(amounts) == [[1, 3], [1, 4], [2]]
}

test "two sizes that both round to a third aren't compared" {
  kenya = page_of("kenya", ["12 oz $1", "340g $2", "341g $3"])
  expect audit([], [kenya]).outside_feed.all(comparison => amounts(comparison) != [1, 2, 3])
}

table BagWord | text: Str {
  unsized     | ""
  small       | "340g"
  near        | "341g"
  imperial    | "12 oz"
  large       | "1kg"
}

table GrindWord | text: Str {
  unstated      | ""
  ground        | "ground"
  filter        | "filter"
  beans         | "beans"
}

table TermsWord | text: Str {
  once          | ""
  plan          | "subscribe"
  monthly       | "monthly"
  both          | "once, subscribe"
}

table CodeWord | text: Str {
  uncoded      | ""
  a            | "SKU A"
  b            | "SKU B"
}

type Drawn { source: Source, bag: BagWord, grind: GrindWord, terms: TermsWord, code: CodeWord }

test "every item is accounted for exactly once, and no offer on a page is lost" (
  drawn: List<Drawn>,
) {
  var items = List<Item>(), kenya = page_of("kenya", [])
  for line, parts in drawn {
    wording = [parts.bag.text, parts.grind.text, parts.terms.text, parts.code.text].join(", ")
    offer = offer_from(parts.source, wording, line)
    if parts.source == :feed { items.push(item_from(offer)) } else { kenya.offers.push(offer) }
  }

  found = audit(items, [kenya])
  var compared = found.outside_feed.flat_map(comparison => comparison.offers)
  for outcome in found.outcomes {
    if outcome is :matched(comparison) {
      expect comparison.offers.size > 1
      compared.extend(comparison.offers)
    }
  }

  expect kenya.offers.all(offer => compared.has(offer))
  for at, wanted in items {
    expect compared.count(offer => offer == wanted.offer)
      == if found.outcomes[at] is :matched(_) { 1 } else { 0 }
  }
}

type Sold { is_microdata: Bool, is_large: Bool, grind: GrindWord, plan: Plan }

table Plan     | text: Str {
  once         | ""
  any_interval | "subscribe"
  weekly       | "weekly"
  monthly      | "monthly"
}

// The offers that may stand for a 250 g item, from the best down, as NOTES.md has it.
fn stand_ins(grind: GrindWord, plan: Plan) -> List<(GrindWord, Plan)> {
  wider: List<GrindWord> = if grind == :beans { [:unstated] } else { [:ground, :unstated] }
  plans: List<Plan> = if plan == :once { [:once] } else { [plan, :any_interval] }
  plans.map(terms => (grind, terms)) + plans.flat_map(terms => wider.map(other => (other, terms)))
}

test "an item is compared with just the most specific offer in each source" (
  drawn: List<Sold>,
  has_codes: Bool,
) {
  sold = Set.of(drawn).keys()
  var kenya = page_of("kenya", [])
  for at, one in sold {
    size = if one.is_large { "1kg" } else { "250g" }
    code = if has_codes { "SKU {size}-{one.grind.name}-{one.plan.name}" } else { "" }
    wording = "{code}, {size}, {one.grind.text}, {one.plan.text}, ${at}"
    kenya.offers.push(offer_from(if one.is_microdata { :microdata } else { :page }, wording))
  }

  for grind in [GrindWord.filter, :beans] {
    for plan in [Plan.once, :monthly] {
      expected = [false, true].filter_map(is_microdata => {
        stand_ins(grind, plan)
          .filter_map(pair => sold.find(Sold {
            is_microdata,
            is_large: false,
            grind: pair.0,
            plan: pair.1,
          }))
          .first()
      })

      wanted = feed_item_for(
        "SKU 250g-{grind.name}-{plan.name}, 250g, {grind.text}, {plan.text}",
        name: "kenya",
      )
      match audit([wanted], [kenya]).outcomes[0] {
        :matched(comparison) => expect amounts(comparison) == expected.sorted()
        :unmatched(reason) => expect expected.is_empty() and reason is :no_variant(_)
      }
    }
  }
}

test "offers under unrelated codes that can't be paired are listed" {
  kenya =
    page_of("kenya", ["SKU A 250g $18", "SKU B 250g $18"], ["SKU C 250g $11", "SKU D 250g $11"])
  expect audit([], [kenya]).uncompared.size == 4
}

type Shelf = List<Sold> where it.size <= 30

test "without a feed, an offer that the other source may share is compared or listed" (
  drawn: Shelf,
  has_codes: Bool,
) {
  var kenya = page_of("kenya", [])
  for at, one in drawn {
    size = if one.is_large { "1kg" } else { "250g" }
    code = if has_codes { "SKU {at}" } else { "" }
    wording = "{code}, {size}, {one.grind.text}, {one.plan.text}, ${at}"
    kenya.offers.push(offer_from(if one.is_microdata { :microdata } else { :page }, wording, at))
  }

  found = audit([], [kenya])
  for offer in kenya.offers {
    is_shared =
      kenya.offers.any(other => other.source != offer.source and other.variant == offer.variant)
    is_compared = found.outside_feed.any(one => one.spans_sources() and one.offers.has(offer))
    is_listed = found.uncompared.any(problem => problem.location == offer.location)
    expect not (is_compared and is_listed)
    if is_shared { expect is_compared or is_listed }
  }
}

// One source's offer for one of a coffee's variants, and which of its marks that source gives.
type Mention {
  source: Source,
  variant: VariantNumber,
  has_wording: Bool,
  has_sku: Bool,
  has_url: Bool,
  has_family_code: Bool,  // Beside its SKU, as a part number that all the variants share.
}

type VariantNumber = Int where 0 <= it <= 3
type Mentions = List<Mention> where it.size <= 14

fn variant_number(offer: Offer) -> Int? { offer.price?.amount.to_int(:down) }

// Its dollars are its variant's number, and its cents keep it from merely repeating another.
fn Mention.offer(self, line: Int) -> Offer {
  words = ["250g filter", "250g espresso", "1kg filter", "250g filter"][@variant]
  terms = if @variant == 3 { "monthly" } else { "" }
  var offer = offer_from(
    @source,
    "{if @has_wording { words } else { "" }}, {terms}, ${@variant}.{line.zero_pad(2)}",
    line,
  )
  if @has_url and @source is :json_ld | :feed { offer.codes.push("kenya?variant={@variant}") }
  if @has_sku or (offer.codes.is_empty() and not @has_wording) {
    offer.codes.push("K{@variant}")
    if @has_family_code and @source != :feed { offer.codes.push("KENYA") }
  }

  offer
}

test "JSON-LD is compared with each source that has its variant, and with no other variant" (
  mentions: Mentions,
) {
  var items = List<Item>(), kenya = page_of("kenya", [])
  for line, mention in mentions {
    if mention.source == :feed {
      items.push(item_from(mention.offer(line)))
    } else {
      kenya.offers.push(mention.offer(line))
    }
  }

  found = audit(items, [kenya])
  var comparisons = copy found.outside_feed
  var listed = found.uncompared.map(problem => problem.location)
  for at, outcome in found.outcomes {
    match outcome {
      :matched(comparison) => comparisons.push(comparison)
      :unmatched(_) => listed.push(items[at].offer.location)
    }
  }

  // Unless a source gives it to two variants, the part number may pass for one variant's code.
  family = kenya.offers.filter(offer => offer.codes.has("KENYA"))
  is_misleading = family.any(a => family.any(b => variant_number(a) != variant_number(b)))
    and not family.any(
      a => family.any(b => variant_number(a) != variant_number(b) and a.source == b.source)
    )
  for offer in kenya.offers.filter(offer => offer.source == :json_ld) {
    partners = comparisons.filter(one => one.offers.has(offer)).flat_map(one => one.offers)
    expect is_misleading or partners.all(other => variant_number(other) == variant_number(offer))
    for other in kenya.offers + items.map(wanted => wanted.offer) {
      is_same = (other.variant == offer.variant and offer.variant.bag is not none)
        or other.codes.any(code => code != "KENYA" and offer.codes.has(code))
      if is_same and not (listed.has(offer.location) or listed.has(other.location)) {
        expect partners.any(partner => partner.source == other.source)
      }
    }
  }
}

fn with_json_ld(take page: Page, wordings: [Str]) -> Page {
  for line, wording in wordings { page.offers.push(offer_from(:json_ld, wording, line)) }
  page
}

test "JSON-LD that's kept from a source with its variant is listed, unless it's a repeat" {
  kenya = with_json_ld(page_of("kenya", ["SKU K $1", "SKU K $2"], ["SKU K $3"]), ["SKU K $3"])
  expect audit([], [kenya]).uncompared.is_empty()  // Each of the page's offers finds it.

  twice = with_json_ld(page_of("kenya", []), ["SKU K 250g filter $1", "SKU K 250g $2"])
  expect audit([feed_item_for("SKU K 250g filter")], [twice]).uncompared
      .map(problem => problem.message)
    == ["this offer couldn't be paired with its variant in the feed"]

  repeated = with_json_ld(page_of("kenya", []), ["SKU K 250g filter $1", "SKU K 250g $1"])
  expect audit([feed_item_for("SKU K 250g filter")], [repeated]).uncompared.is_empty()

  crossed = with_json_ld(page_of("kenya", ["SKU K $1", "SKU K $2"], ["SKU K SKU KENYA $1"]), [
    "SKU K $1", "SKU B SKU KENYA $5",
  ])
  expect audit([], [crossed]).uncompared.map(problem => problem.message)
    == ["this offer couldn't be paired with its variant in the page"]
}

test "a choice in one source doesn't keep a matched item from the page" {
  (coded, grinds) = (["SKU K $1"], ["250g filter $2", "250g espresso $2"])
  kenya = each(
    with_json_ld(page_of("kenya", ["250g $2"], coded), grinds),
    with_json_ld(page_of("kenya", ["250g $2"], grinds), coded),
  )
  expect audit([feed_item_for("SKU K 250g")], [kenya]).outcomes[0] is :matched(comparison)
    and amounts(comparison) == [1, 2]
}

test "prices that a matched item can't choose between are listed, if they only meet each other" {
  grinds = ["250g filter $2", "250g espresso $2"]
  kenya = with_json_ld(page_of("kenya", grinds, grinds), ["SKU K $1"])
  expect audit([feed_item_for("SKU K 250g $1")], [kenya]).uncompared.size == 4
}
