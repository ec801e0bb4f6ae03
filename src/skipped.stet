// An offer may be compared with one source, while a choice in another keeps it from that one. This
// goes over a finished audit, and lists each offer in JSON-LD that would pass in that way.
part of audit

fn Shop.with_skipped(self, items: [Item], take found: Audit) -> Audit {
  proved require found.outcomes.size == items.size
  claim identical(result.outcomes, (old found).outcomes)
  claim identical(result.outside_feed, (old found).outside_feed)
  claim @skips_no_json_ld(items, result)

  tally = Tally(found)
  in_pages = @find_skipped_in_pages(tally)
  in_feed = @find_skipped_in_feed(items, found.outcomes, tally)
  found.undecided.extend(Set.of(in_pages).keys())
  found.undecided.extend(Set.of(in_feed).keys())
  prove every problem in in_pages { found.undecided.has(problem) }
  prove every problem in in_feed { found.undecided.has(problem) }
  prove every page in @directory.pages {
    every other in page.offers { @skips_none(page, other, found) }
  } by {
    @listing_suffices(page, other, tally, found)
  }

  prove every index, page in @directory.pages {
    every at, item in items {
      if found.outcomes[at] is :matched(_) and is_likeliest(item, @directory.pages, index) {
        @skips_none(page, item.offer, found)
      }
    }
  } by {
    @listing_suffices(page, item.offer, tally, found)
  }

  found
}

proof fn Shop.listing_suffices(self, page: Page, other: Offer, tally: Tally, found: Audit) {
  require tally.is_true_of(found)
  require every offer in page.offers {
    if @is_skipped(offer, page, other, tally) { is_listed(offer, found.undecided) }
  }

  claim @skips_none(page, other, found)
}

fn Shop.find_skipped_in_pages(self, tally: Tally) -> List<Problem> {
  claim every page in @directory.pages {
    every other in page.offers {
      every offer in page.offers {
        if @is_skipped(offer, page, other, tally) { is_listed(offer, result) }
      }
    }
  }

  @directory.pages.flat_map(
    page => page.offers.flat_map(other => @find_skipped(page, other, tally))
  )
}

fn Shop.find_skipped_in_feed(
  self,
  items: [Item],
  outcomes: [Outcome],
  tally: Tally,
) -> List<Problem> {
  proved require outcomes.size == items.size
  claim every at, item in items {
    if outcomes[at] is :matched(_) { @lists_skipped_for(item, tally, result) }
  }

  var skipped = List<Problem>()
  for at, item in items {
    invariant every done in 0..at {
      if outcomes[done] is :matched(_) { @lists_skipped_for(items[done], tally, skipped) }
    }

    if outcomes[at] is :matched(_) { skipped.append(@find_skipped_for(item, tally)) }
  }

  skipped
}

fn Shop.find_skipped_for(self, item: Item, tally: Tally) -> List<Problem> {
  claim @lists_skipped_for(item, tally, result)

  @directory.pages_for(item).flat_map(at => @find_skipped(@directory.pages[at], item.offer, tally))
}

spec fn Shop.lists_skipped_for(self, item: Item, tally: Tally, problems: [Problem]) -> Bool {
  every at, page in @directory.pages {
    every offer in page.offers {
      if is_likeliest(item, @directory.pages, at) and @is_skipped(offer, page, item.offer, tally) {
        is_listed(offer, problems)
      }
    }
  }
}

fn Shop.find_skipped(self, page: Page, other: Offer, tally: Tally) -> List<Problem> {
  claim every offer in page.offers {
    if @is_skipped(offer, page, other, tally) { is_listed(offer, result) }
  }

  page.offers.filter(offer => @is_skipped(offer, page, other, tally)).map(offer => Problem {
    location: offer.location,
    message: "this offer couldn't be paired with its variant in the {other.source.label}",
  })
}

// Whether an offer should have been compared with `other`'s source, and nothing says that it
// wasn't.
fn Shop.is_skipped(self, offer: Offer, page: Page, other: Offer, tally: Tally) -> Bool {
  @is_json_ld_for(offer, other)
    and not (tally.listed.has(offer.location) or tally.listed.has(other.location))
    and not page.offers.any(twin => {
      twin.price == offer.price
        and twin.availability == offer.availability
        and @is_json_ld_for(twin, other)
        and tally.compared.has((twin, other.source))
    })
}

fn Shop.is_json_ld_for(self, offer: Offer, other: Offer) -> Bool {
  offer.source == :json_ld
    and other.source != :json_ld
    and is_plainly_same(offer, other, @item_codes())
}

type Tally {
  compared: Set<(Offer, Source)>,  // Each offer in JSON-LD, with each source that it has met.
  listed: Set<Location>,
}

spec fn Tally.is_true_of(self, found: Audit) -> Bool {
  (every pair in @compared { has_met(pair.0, pair.1, found.outcomes, found.outside_feed) })
    and every location in @listed { found.undecided.any(problem => problem.location == location) }
}

fn Tally.new(found: Audit) -> Tally {
  claim result.is_true_of(found)

  var compared = Set<(Offer, Source)>()
  for outcome in found.outcomes {
    if outcome is :matched(comparison) { compared.extend(meetings_in(comparison)) }
  }

  for comparison in found.outside_feed { compared.extend(meetings_in(comparison)) }
  Tally { compared, listed: Set.of(found.undecided.map(problem => problem.location)) }
}

fn meetings_in(comparison: Comparison) -> List<(Offer, Source)> {
  claim every pair in result {
    comparison.offers.has(pair.0) and comparison.has_source(pair.1)
  }

  var meetings = List<(Offer, Source)>()
  for offer in comparison.offers {
    if offer.source != :json_ld { continue }

    for other in comparison.offers { meetings.push((offer, other.source)) }
  }

  meetings
}

// An unmatched item is in the report already.
spec fn Shop.skips_no_json_ld(self, items: [Item], found: Audit) -> Bool {
  every index, page in @directory.pages {
    page.offers.all(other => @skips_none(page, other, found)) and every at, item in items {
      if found.outcomes.get(at) is some(:matched(_))
          and is_likeliest(item, @directory.pages, index) {
        @skips_none(page, item.offer, found)
      }
    }
  }
}

// Each offer in JSON-LD for `other`'s variant is listed, or has the price and stock of one that's
// compared with that source, if only itself. Otherwise `other` is listed.
spec fn Shop.skips_none(self, page: Page, other: Offer, found: Audit) -> Bool {
  is_listed(other, found.undecided) or every offer in page.offers {
    if @is_json_ld_for(offer, other) {
      is_listed(offer, found.undecided) or any twin in page.offers {
        @is_json_ld_for(twin, other)
          and twin.price == offer.price
          and twin.availability == offer.availability
          and has_met(twin, other.source, found.outcomes, found.outside_feed)
      }
    }
  }
}

spec fn is_listed(offer: Offer, problems: [Problem]) -> Bool {
  problems.any(problem => problem.location == offer.location)
}

spec fn has_met(
  offer: Offer,
  source: Source,
  outcomes: [Outcome],
  outside_feed: [Comparison],
) -> Bool {
  outside_feed.any(comparison => comparison.offers.has(offer) and comparison.has_source(source))
    or any outcome in outcomes {
      outcome is :matched(comparison)
        and comparison.offers.has(offer)
        and comparison.has_source(source)
    }
}
