// Matches a whole feed with a whole shop.
import ./comparison { Comparison }
import ./directory { Directory, is_likeliest }
import ./feed { Item }
import ./matching { Codes, codes_across_sizes, search }
import ./offer { Offer, Source }
import ./page { Page }

pub type Outcome = matched(Comparison) | unmatched(Reason)

pub type Reason =
  | no_page
  | no_variant(files: List<Text>)
  | code_of_other_size(List<Offer>)
  | several_variants(List<Offer>)

pub data Audit {
  outcomes: List<Outcome>,         // One for each feed item, in order.
  outside_feed: List<Comparison>,  // The pages' variants that no feed item matched.
}

pub fn audit(items: [Item], pages: [Page]) -> Audit {
  // Every feed item is matched once, or is unmatched.
  claim result.outcomes.size == items.size
  claim every at in 0..items.size { is_outcome_of(result.outcomes[at], items[at]) }

  // An item is compared with the offers of just one page, and none has more evidence for it.
  claim every at in 0..items.size { stays_on_its_page(result.outcomes[at], items[at], pages) }

  shop = Shop(items, pages)
  outcomes = items.map(item => shop.match_item(item))
  Audit { outcomes, outside_feed: shop.match_the_rest(outcomes) }
}

spec fn is_outcome_of(outcome: Outcome, item: Item) -> Bool {
  if outcome is :matched(comparison) { comparison.offers[0] == item.offer } else { true }
}

spec fn stays_on_its_page(outcome: Outcome, item: Item, pages: [Page]) -> Bool {
  :matched(comparison) = outcome else return true
  comparison.offers.size >= 2 and any at in 0..pages.size {
    is_likeliest(item, pages, at)
      and every offer in comparison.offers { offer == item.offer or pages[at].offers.has(offer) }
  }
}

type Shop { directory: Directory, feed_codes: Set<Text>, across_sizes: Set<Text> }

fn Shop.new(items: [Item], pages: [Page]) -> Shop {
  in_feed = items.map(item => item.offer)
  across_sizes = codes_across_sizes(in_feed + pages.flat_map(page => page.offers))
  Shop { directory: Directory(pages), feed_codes: codes_in(in_feed, :feed), across_sizes }
}

fn codes_in(offers: [Offer], source: Source) -> Set<Text> {
  Set.of(offers.filter(offer => offer.source == source).flat_map(offer => offer.codes))
}

fn Shop.match_item(self, item: Item) -> Outcome {
  claim is_outcome_of(result, item)
  claim stays_on_its_page(result, item, @directory.pages)

  pages = @directory.pages_for(item)
  if pages.is_empty() { return :unmatched(:no_page) }

  coded =
    pages.flat_map(at => @directory.pages[at].offers.filter(offer => offer.shares_code(item.offer)))
  if not coded.is_empty() and coded.all(offer => differ_in_size(offer, item.offer)) {
    return :unmatched(:code_of_other_size(coded))
  }

  codes = Codes { across_sizes: @across_sizes, in_own_source: @feed_codes }
  searches = pages.map(at => search(item.offer, @directory.pages[at].offers, codes))
  matches = searches.filter(found => found.has_match())
  if matches is [only] { return :matched(only.comparison) }

  rivals = searches.flat_map(found => found.comparison.offers[1..] + found.rivals)
  if rivals.is_empty() {
    return :unmatched(:no_variant(pages.map(at => @directory.pages[at].file)))
  }

  :unmatched(:several_variants(rivals))
}

fn differ_in_size(a: Offer, b: Offer) -> Bool {
  a.variant.bag is some(one) and b.variant.bag is some(other) and not one.is_same_size(other)
}

// A page and its microdata can disagree about a variant that the feed doesn't have.
fn Shop.match_the_rest(self, outcomes: [Outcome]) -> List<Comparison> {
  var covered = Set<Offer>(), comparisons = List<Comparison>()
  for outcome in outcomes {
    if outcome is :matched(comparison) { covered.extend(comparison.offers) }
  }

  for page in @directory.pages {
    searches = page.offers
      .filter(offer => not (covered.has(offer) or offer.is_implied))
      .map(offer => {
        in_own_source = codes_in(page.offers, offer.source)
        search(offer, page.offers, Codes { across_sizes: @across_sizes, in_own_source })
      })

    // An offer for any grind finds no match itself, but each grind's offer finds it.
    for found in searches.sorted_by(each => not each.has_match()) {
      if covered.has(found.comparison.offers[0]) { continue }

      covered.extend(found.comparison.offers)
      comparisons.push(found.comparison)
    }
  }

  comparisons
}
