// Matches a whole feed with a whole shop.
part audit_specs, uncompared

import ./comparison { Comparison }
import ./directory { Directory, is_likeliest }
import ./feed { Item }
import ./matching {
  Codes, Search, codes_across_sizes, codes_across_variants, fits, is_ambiguous, is_for_two_sizes,
  is_plainly_same, search,
}
import ./offer { Location, Offer, Problem, Source }
import ./page { Page }
import ./variant { are_different_sizes, may_be_same }

pub type Outcome = matched(Comparison) | unmatched(Reason)

pub type Reason =
  | no_page
  | no_variant(files: List<Text>)
  | code_of_other_size(List<Offer>)
  | several_variants(List<Offer>)

pub data Audit {
  outcomes: List<Outcome>,         // One for each feed item, in order.
  outside_feed: List<Comparison>,  // The pages' variants that no feed item matched.
  uncompared: List<Problem> = [],  // The offers that weren't compared as they should have been.
}

pub fn audit(items: [Item], pages: [Page]) -> Audit {
  // Every feed item is matched once, or is unmatched.
  claim result.outcomes.size == items.size
  claim every at in 0..items.size { is_outcome_of(result.outcomes[at], items[at]) }

  // An item is compared with the offers of just one page, and none has more evidence for it.
  claim every at in 0..items.size { stays_on_its_page(result.outcomes[at], items[at], pages) }

  // An item is matched with each source that has a fitting offer, if nothing makes that a guess.
  claim every at, item in items { finds_what_fits(result.outcomes[at], item, items, pages) }

  // No offer that a page states is lost, whether or not the feed has it.
  claim every page in pages {
    every offer in page.offers {
      offer.is_implied or is_matched(offer, result.outcomes) or is_among(offer, result.outside_feed)
    }
  }

  // Where the feed is silent, a page's sources are still compared, and with no other page's.
  claim every comparison in result.outside_feed {
    pages.any(page => is_complete_for(comparison, page))
  }

  // An offer in JSON-LD is compared with each other source that has its variant, or one is listed.
  claim Shop(items, pages).skips_no_json_ld(items, result)

  shop = Shop(items, pages)
  outcomes = items.map(item => shop.match_item(item))
  prove every item in items {
    every offer: Offer {
      if is_identified(item, offer, items, pages) { fits(item.offer, offer, shop.item_codes()) }
    }
  }

  outside_feed = shop.match_the_rest(outcomes)
  shop.with_uncompared(items, Audit { outcomes, outside_feed })
}

type Shop {
  directory: Directory,
  feed_codes: Set<Text>,
  across_sizes: Set<Text>,
  across_variants: Set<Text>,
}

fn Shop.new(items: [Item], pages: [Page]) -> Shop {
  claim identical(result.directory.pages, pages)
  claim every code in result.feed_codes { is_in_feed(code, items) }
  claim every code in result.across_sizes { is_for_two_sizes(code, all_offers(items, pages)) }

  in_feed = items.map(item => item.offer)
  across_sizes = codes_across_sizes(in_feed + pages.flat_map(page => page.offers))
  feed_codes = codes_in(in_feed, :feed)
  across_variants = Set.of(pages.flat_map(page => codes_across_variants(page.offers, feed_codes)))
  Shop { directory: Directory(pages), feed_codes, across_sizes, across_variants }
}

fn codes_in(offers: [Offer], source: Source) -> Set<Text> {
  Set.of(offers.filter(offer => offer.source == source).flat_map(offer => offer.codes))
}

fn Shop.item_codes(self) -> Codes {
  Codes {
    across_sizes: @across_sizes,
    across_variants: @across_variants,
    in_own_source: @feed_codes,
  }
}

fn Shop.match_item(self, item: Item) -> Outcome {
  claim is_outcome_of(result, item)
  claim stays_on_its_page(result, item, @directory.pages)
  claim every at, page in @directory.pages {
    every offer in page.offers {
      if is_only_page(item, @directory.pages, at)
          and fits(item.offer, offer, @item_codes())
          and is_beyond_doubt(item.offer, offer, page.offers) {
        is_matched_with(result, offer.source)
      }
    }
  }

  likeliest = @directory.pages_for(item)
  prove every at in 0..@directory.pages.size {
    if is_only_page(item, @directory.pages, at) { likeliest == [at] }
  } by {
    prove likeliest[0] == at and likeliest[likeliest.size - 1] == at
  }

  if likeliest.is_empty() { return :unmatched(:no_page) }

  match_on(item.offer, @directory.pages, likeliest, @item_codes())
}

fn match_on(wanted: Offer, pages: [Page], likeliest: [Int], codes: Codes) -> Outcome {
  proved require every at in likeliest { 0 <= at < pages.size }
  claim if result is :matched(comparison) {
    comparison.offers[0] == wanted and comparison.offers.size >= 2 and any at in likeliest {
      every offer in comparison.offers { offer == wanted or pages[at].offers.has(offer) }
    }
  }

  claim if likeliest is [at] and wanted.source == :feed {
    every offer in pages[at].offers {
      if fits(wanted, offer, codes) and is_beyond_doubt(wanted, offer, pages[at].offers) {
        is_matched_with(result, offer.source)
      }
    }
  }

  coded = likeliest.flat_map(at => pages[at].offers.filter(offer => offer.shares_code(wanted)))
  if not coded.is_empty() and coded.all(offer => offer.variant.differs_in_size(wanted.variant)) {
    prove if likeliest is [at] { is_code_of_other_size(wanted, pages[at].offers) }
    return :unmatched(:code_of_other_size(coded))
  }

  searches = likeliest.map(at => search(wanted, pages[at].offers, codes))
  matches = searches.filter(found => found.has_match())
  prove if likeliest is [at] and wanted.source == :feed {
    every offer in pages[at].offers {
      if fits(wanted, offer, codes) and is_beyond_doubt(wanted, offer, pages[at].offers) {
        searches[0].comparison.has_source(offer.source) and matches == [searches[0]]
      }
    }
  }

  if matches is [only] { return :matched(only.comparison) }

  rivals = searches.flat_map(found => found.comparison.offers[1..] + found.rivals)
  if rivals.is_empty() {
    return :unmatched(:no_variant(likeliest.map(at => pages[at].file)))
  }

  :unmatched(:several_variants(rivals))
}

// A page's sources can disagree about a variant that the feed doesn't have.
fn Shop.match_the_rest(self, outcomes: [Outcome]) -> List<Comparison> {
  claim every page in @directory.pages {
    every offer in page.offers {
      offer.is_implied or is_matched(offer, outcomes) or is_among(offer, result)
    }
  }

  claim every comparison in result {
    @directory.pages.any(page => is_complete_for(comparison, page))
  }

  var covered = Set<Offer>(), comparisons = List<Comparison>()
  for outcome in outcomes {
    if outcome is :matched(comparison) { covered.extend(comparison.offers) }
  }

  for at, page in @directory.pages {
    invariant every offer in covered { is_matched(offer, outcomes) or is_among(offer, comparisons) }
    invariant every done in @directory.pages[..at] {
      every offer in done.offers { offer.is_implied or covered.has(offer) }
    }

    comparisons.append(@match_within(page, edit covered))
  }

  comparisons
}

// Compares each of a page's offers that isn't `covered` yet, and adds it to them.
fn Shop.match_within(self, page: Page, edit covered: Set<Offer>) -> List<Comparison> {
  claim every offer in page.offers { offer.is_implied or covered.has(offer) }
  claim every offer in old covered { covered.has(offer) }
  claim every offer in covered { (old covered).has(offer) or is_among(offer, result) }
  claim every comparison in result { is_complete_for(comparison, page) }

  left = page.offers.filter(offer => not (covered.has(offer) or offer.is_implied))
  var searches = left.map(offer => @search_page(page, offer))
  prove every found in searches { is_complete_for(found.comparison, page) }

  // An offer for any grind finds no match itself, but each grind's offer finds it.
  searches.sort_by(found => not found.has_match())
  var comparisons = List<Comparison>()
  for at, found in searches {
    invariant every done in searches[..at] { covered.has(done.comparison.offers[0]) }
    invariant every offer in old covered { covered.has(offer) }

    if covered.has(found.comparison.offers[0]) { continue }

    covered.extend(found.comparison.offers)
    comparisons.push(found.comparison)
  }

  comparisons
}

inline fn Shop.search_page(self, page: Page, offer: Offer) -> Search {
  in_own_source = codes_in(page.offers, offer.source)
  search(offer, page.offers, Codes { ..@item_codes(), in_own_source })
}
