// The terms that the audit's claims are written in.
part of audit

spec fn is_outcome_of(outcome: Outcome, item: Item) -> Bool {
  if outcome is :matched(comparison) { comparison.offers[0] == item.offer } else { true }
}

spec fn stays_on_its_page(outcome: Outcome, item: Item, pages: [Page]) -> Bool {
  :matched(comparison) = outcome else return true
  comparison.offers.size >= 2 and any at in 0..pages.size {
    is_likeliest(item, pages, at)
      and every offer in comparison.offers { offer == item.offer or pages[at].offers.has(offer) }
  }
}

spec fn finds_what_fits(outcome: Outcome, item: Item, items: [Item], pages: [Page]) -> Bool {
  every at, page in pages {
    every offer in page.offers {
      if is_only_page(item, pages, at)
          and is_identified(item, offer, items, pages)
          and is_beyond_doubt(item.offer, offer, page.offers) {
        is_matched_with(outcome, offer.source)
      }
    }
  }
}

// An offer is known by its size, unless it has another grind and another item's code. If either has
// no size, it takes a shared code that's used for just one.
spec fn is_identified(item: Item, offer: Offer, items: [Item], pages: [Page]) -> Bool {
  wanted = item.offer
  if wanted.variant.bag is not none and offer.variant.bag is not none {
    offer.variant.grind == wanted.variant.grind
      or offer.codes.any(code => wanted.codes.has(code))
      or offer.codes.all(code => not is_in_feed(code, items))
  } else {
    offer.codes.any(
      code => wanted.codes.has(code) and not is_for_two_sizes(code, all_offers(items, pages))
    )
  }
}

spec fn is_in_feed(code: Text, items: [Item]) -> Bool {
  items.any(item => item.offer.codes.has(code))
}

spec fn all_offers(items: [Item], pages: [Page]) -> [Offer] {
  items.map(item => item.offer) + pages.flat_map(page => page.offers)
}

spec fn is_only_page(item: Item, pages: [Page], page: Int) -> Bool {
  every at in 0..pages.size { is_likeliest(item, pages, at) == (at == page) }
}

spec fn is_beyond_doubt(wanted: Offer, offer: Offer, on_page: [Offer]) -> Bool {
  offer.source != :feed
    and may_be_same(wanted.variant, offer.variant)
    and not (is_ambiguous(wanted, on_page) or is_code_of_other_size(wanted, on_page))
}

spec fn is_code_of_other_size(wanted: Offer, on_page: [Offer]) -> Bool {
  on_page.any(offer => offer.shares_code(wanted)) and every offer in on_page {
    if offer.shares_code(wanted) { are_different_sizes(offer.variant, wanted.variant) }
  }
}

spec fn is_matched_with(outcome: Outcome, source: Source) -> Bool {
  outcome is :matched(comparison) and comparison.offers.any(offer => offer.source == source)
}

spec fn is_matched(offer: Offer, outcomes: [Outcome]) -> Bool {
  any outcome in outcomes {
    outcome is :matched(comparison) and comparison.offers.has(offer)
  }
}

spec fn is_among(offer: Offer, comparisons: [Comparison]) -> Bool {
  any comparison in comparisons { comparison.offers.has(offer) }
}

// The comparison is of this page's offers, and has each source that names the first one's variant.
spec fn is_complete_for(comparison: Comparison, page: Page) -> Bool {
  first = comparison.offers[0]
  (every offer in comparison.offers { page.offers.has(offer) }) and every offer in page.offers {
    is_same_variant = first.variant.bag is not none
      and offer.variant.bag is not none
      and offer.variant.grind == first.variant.grind
      and may_be_same(first.variant, offer.variant)
    if is_same_variant and offer.source != :feed {
      comparison.has_source(offer.source) or is_ambiguous(first, page.offers)
    }
  }
}

// An unmatched item is in the report already.
spec fn Shop.skips_no_json_ld(self, items: [Item], found: Audit) -> Bool {
  every index, page in @directory.pages {
    page.offers.all(other => @skips_none(page, other, found)) and every at, item in items {
      if found.outcomes.get(at) is some(:matched(_))
          and is_likeliest(item, @directory.pages, index) {
        @skips_none(page, item.offer, found)
      }
    }
  }
}

// Each offer in JSON-LD for `other`'s variant is listed, or has the price and stock of one that's
// compared with that source, if only itself. Otherwise `other` is listed.
spec fn Shop.skips_none(self, page: Page, other: Offer, found: Audit) -> Bool {
  is_listed(other, found.uncompared) or every offer in page.offers {
    if @is_json_ld_for(offer, other) {
      is_listed(offer, found.uncompared) or any twin in page.offers {
        @is_json_ld_for(twin, other)
          and twin.price == offer.price
          and twin.availability == offer.availability
          and has_met(twin, other.source, found.outcomes, found.outside_feed)
      }
    }
  }
}

spec fn is_listed(offer: Offer, problems: [Problem]) -> Bool {
  problems.any(problem => problem.location == offer.location)
}

spec fn has_met(
  offer: Offer,
  source: Source,
  outcomes: [Outcome],
  outside_feed: [Comparison],
) -> Bool {
  outside_feed.any(comparison => comparison.offers.has(offer) and comparison.has_source(source))
    or any outcome in outcomes {
      outcome is :matched(comparison)
        and comparison.offers.has(offer)
        and comparison.has_source(source)
    }
}

spec fn Shop.has_unmet_for(self, item: Item, tally: Tally, problems: [Problem]) -> Bool {
  every at, page in @directory.pages {
    every offer in page.offers {
      if is_likeliest(item, @directory.pages, at) and @is_unmet(offer, page, item.offer, tally) {
        is_listed(offer, problems)
      }
    }
  }
}

spec fn Meetings.are_true_of(self, outcomes: [Outcome], outside_feed: [Comparison]) -> Bool {
  (every meeting in @outside_feed { has_met(meeting.0, meeting.1, outcomes, outside_feed) })
    and every meeting in @through_items { has_met(meeting.0, meeting.1, outcomes, outside_feed) }
}

spec fn Tally.is_true_of(self, found: Audit) -> Bool {
  @meetings.are_true_of(found.outcomes, found.outside_feed) and every location in @listed {
    found.uncompared.any(problem => problem.location == location)
  }
}

proof fn Shop.listing_suffices(self, page: Page, other: Offer, tally: Tally, found: Audit) {
  require tally.is_true_of(found)
  require every offer in page.offers {
    if @is_unmet(offer, page, other, tally) { is_listed(offer, found.uncompared) }
  }

  claim @skips_none(page, other, found)
}
