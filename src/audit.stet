// Matches a whole feed with a whole shop.
import ./comparison { Comparison }
import ./feed { Item }
import ./matching { Codes, codes_across_sizes, search }
import ./offer { Offer, Source }
import ./page { Page, slug }

pub type Outcome = matched(Comparison) | unmatched(Reason)

pub type Reason =
  | no_page
  | no_variant(files: List<Text>)
  | code_of_other_size(List<Offer>)
  | several_variants(List<Offer>)

pub data Audit {
  outcomes: List<Outcome>,         // One for each feed item, in order.
  outside_feed: List<Comparison>,  // The pages' variants that no feed item matched.
}

pub fn audit(items: [Item], pages: [Page]) -> Audit {
  // Every feed item is matched once, or is unmatched.
  claim result.outcomes.size == items.size
  claim every at in 0..items.size { is_outcome_of(result.outcomes[at], items[at]) }

  shop = Shop(items, pages)
  outcomes = items.map(item => shop.match_item(item))
  Audit { outcomes, outside_feed: shop.match_the_rest(outcomes) }
}

spec fn is_outcome_of(outcome: Outcome, item: Item) -> Bool {
  if outcome is :matched(comparison) { comparison.offers[0] == item.offer } else { true }
}

// The three indexes give positions in `pages`.
type Shop {
  pages: [Page],
  by_code: Map<Text, List<Int>> = Map(),
  by_slug: Map<Text, List<Int>> = Map(),
  by_name: Map<Text, List<Int>> = Map(),
  feed_codes: Set<Text>,
  across_sizes: Set<Text>,
}

fn Shop.new(items: [Item], pages: [Page]) -> Shop {
  in_feed = items.map(item => item.offer)
  across_sizes = codes_across_sizes(in_feed + pages.flat_map(page => page.offers))
  var shop = Shop { pages, feed_codes: codes_in(in_feed, :feed), across_sizes }
  for at, page in pages {
    for offer in page.offers { add_to_index(edit shop.by_code, offer.codes, at) }
    add_to_index(edit shop.by_slug, page.slugs, at)
    add_to_index(edit shop.by_name, [page.name.join(" ")], at)
  }

  shop
}

fn codes_in(offers: [Offer], source: Source) -> Set<Text> {
  Set.of(offers.filter(offer => offer.source == source).flat_map(offer => offer.codes))
}

fn add_to_index(edit index: Map<Text, List<Int>>, keys: [Text], page: Int) {
  for key in keys {
    if not key.is_empty() { index.get_or_insert(key, []).push_unique(page) }
  }
}

fn look_up(index: Map<Text, List<Int>>, keys: [Text]) -> Set<Int> {
  var pages = Set<Int>()
  for key in keys { pages.extend(index.get(key) else continue) }
  pages
}

// A code is the best evidence, then the link, and then the name. A weaker one only breaks a tie.
fn Shop.pages_for(self, item: Item) -> List<Int> {
  var pages = look_up(@by_code, item.offer.codes)
  for weaker in [look_up(@by_slug, [slug(item.link)]), look_up(@by_name, [item.name.join(" ")])] {
    if pages.is_empty() { pages.add_all(weaker) }
    if pages.has_any(weaker) { pages = pages.intersection(weaker) }
  }

  pages.keys()
}

fn Shop.match_item(self, item: Item) -> Outcome {
  claim is_outcome_of(result, item)

  pages = @pages_for(item)
  if pages.is_empty() { return :unmatched(:no_page) }

  coded = pages.flat_map(at => @pages[at].offers.filter(offer => offer.shares_code(item.offer)))
  if not coded.is_empty() and coded.all(offer => differ_in_size(offer, item.offer)) {
    return :unmatched(:code_of_other_size(coded))
  }

  codes = Codes { across_sizes: @across_sizes, in_own_source: @feed_codes }
  searches = pages.map(at => search(item.offer, @pages[at].offers, codes))
  matches = searches.filter(found => found.has_match())
  if matches is [only] { return :matched(only.comparison) }

  rivals = searches.flat_map(found => found.comparison.offers[1..] + found.rivals)
  if rivals.is_empty() {
    return :unmatched(:no_variant(pages.map(at => @pages[at].file)))
  }

  :unmatched(:several_variants(rivals))
}

fn differ_in_size(a: Offer, b: Offer) -> Bool {
  a.variant.bag is some(one) and b.variant.bag is some(other) and not one.is_same_size(other)
}

// A page and its microdata can disagree about a variant that the feed doesn't have.
fn Shop.match_the_rest(self, outcomes: [Outcome]) -> List<Comparison> {
  var covered = Set<Offer>(), comparisons = List<Comparison>()
  for outcome in outcomes {
    if outcome is :matched(comparison) { covered.extend(comparison.offers) }
  }

  for page in @pages {
    searches = page.offers
      .filter(offer => not (covered.has(offer) or offer.is_implied))
      .map(offer => {
        in_own_source = codes_in(page.offers, offer.source)
        search(offer, page.offers, Codes { across_sizes: @across_sizes, in_own_source })
      })

    // An offer for any grind finds no match itself, but each grind's offer finds it.
    for found in searches.sorted_by(each => not each.has_match()) {
      if covered.has(found.comparison.offers[0]) { continue }

      covered.extend(found.comparison.offers)
      comparisons.push(found.comparison)
    }
  }

  comparisons
}
