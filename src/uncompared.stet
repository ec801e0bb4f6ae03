// Goes over the finished comparisons, and lists each offer that could otherwise pass unchecked. It
// may have rivals, or be in JSON-LD and not have met a source that has its variant.
part of audit

fn Shop.with_uncompared(self, items: [Item], take found: Audit) -> Audit {
  proved require found.outcomes.size == items.size
  claim identical(result.outcomes, (old found).outcomes)
  claim identical(result.outside_feed, (old found).outside_feed)
  claim @skips_no_json_ld(items, result)

  meetings = Meetings(found.outcomes, found.outside_feed)
  found.uncompared = @list_rivals(items, found.outcomes, meetings)
  tally = Tally { meetings, listed: locations_of(found.uncompared) }
  in_pages = @list_unmet_in_pages(tally)
  in_feed = @list_unmet_in_feed(items, found.outcomes, tally)
  found.uncompared.extend(Set.of(in_pages).keys())
  found.uncompared.extend(Set.of(in_feed).keys())
  prove every problem in in_pages { found.uncompared.has(problem) }
  prove every problem in in_feed { found.uncompared.has(problem) }
  prove every page in @directory.pages {
    every other in page.offers { @skips_none(page, other, found) }
  } by {
    @listing_suffices(page, other, tally, found)
  }

  prove every index, page in @directory.pages {
    every at, item in items {
      if found.outcomes[at] is :matched(_) and is_likeliest(item, @directory.pages, index) {
        @skips_none(page, item.offer, found)
      }
    }
  } by {
    @listing_suffices(page, item.offer, tally, found)
  }

  found
}

fn locations_of(problems: [Problem]) -> Set<Location> {
  claim every location in result { problems.any(problem => problem.location == location) }

  Set.of(problems.map(problem => problem.location))
}

// An offer has met the source of each offer in its comparisons, its own included.
type Meeting = (Offer, Source)

type Meetings {
  outside_feed: Set<Meeting>,
  through_items: Set<Meeting>,  // Just JSON-LD's, since no others are asked about.
}

fn Meetings.new(outcomes: [Outcome], outside_feed: [Comparison]) -> Meetings {
  claim result.are_true_of(outcomes, outside_feed)

  var outside = Set<Meeting>(), through_items = Set<Meeting>()
  for comparison in outside_feed { outside.extend(meetings_in(comparison, Source.all)) }
  for outcome in outcomes {
    if outcome is :matched(comparison) { through_items.extend(meetings_in(comparison, [:json_ld])) }
  }

  Meetings { outside_feed: outside, through_items }
}

// Returns the meetings of the offers that are from one of `sources`.
fn meetings_in(comparison: Comparison, sources: [Source]) -> List<Meeting> {
  claim every meeting in result {
    comparison.offers.has(meeting.0) and comparison.has_source(meeting.1)
  }

  var meetings = List<Meeting>()
  for offer in comparison.offers {
    if not sources.has(offer.source) { continue }

    for source in Source.all {
      if comparison.has_source(source) { meetings.push((offer, source)) }
    }
  }

  meetings
}

fn Meetings.has(self, meeting: Meeting) -> Bool {
  @through_items.has(meeting) or @outside_feed.has(meeting)
}

// Whether an offer is in a comparison outside the feed, and meets none of `sources` there but its
// own.
fn Meetings.is_kept_from(self, offer: Offer, sources: [Source]) -> Bool {
  @outside_feed.has((offer, offer.source))
    and not sources.any(source => source != offer.source and @outside_feed.has((offer, source)))
}

// Lists the offers that were left uncompared for want of a choice among rivals.
fn Shop.list_rivals(self, items: [Item], outcomes: [Outcome], meetings: Meetings) -> List<Problem> {
  if meetings.outside_feed.is_empty() { return [] }

  var for_items = List<Problem>()
  for at, item in items {
    :matched(comparison) = outcomes[at] else continue
    for_items.append(@list_rivals_for(item, comparison, meetings))
  }

  listed = locations_of(for_items)
  in_pages = @directory.pages.flat_map(page => @list_rivals_in(page, meetings))
  for_items + in_pages.filter(problem => not listed.has(problem.location))
}

// An item may match one source by its code, and fit several of another's variants. If those aren't
// compared with the first source either, a wrong price among them would pass.
fn Shop.list_rivals_for(
  self,
  item: Item,
  comparison: Comparison,
  meetings: Meetings,
) -> List<Problem> {
  matched = Source.all.filter(source => comparison.has_source(source))
  rivals = @directory.pages_for(item).flat_map(at => {
    offers = @directory.pages[at].offers
    if offers.all(offer => matched.has(offer.source)) { return [] }

    search(item.offer, offers, @item_codes()).rivals
  })

  rivals.filter(rival => meetings.is_kept_from(rival, matched)).map(rival => Problem {
    location: rival.location,
    message: "item {item.id} could be this variant or another",
  })
}

// Where the feed is silent, an offer may likewise fit several in another of the page's sources.
fn Shop.list_rivals_in(self, page: Page, meetings: Meetings) -> List<Problem> {
  alone = page.offers.filter(offer => {
    meetings.is_kept_from(offer, Source.all) and not @search_page(page, offer).rivals.is_empty()
  })

  alone.map(offer => Problem {
    location: offer.location,
    message: "this offer could be any of several in the page's other source",
  })
}

// What has been compared, and what has been listed for its rivals.
type Tally { meetings: Meetings, listed: Set<Location> }

fn Shop.list_unmet_in_pages(self, tally: Tally) -> List<Problem> {
  claim every page in @directory.pages {
    every other in page.offers {
      every offer in page.offers {
        if @is_unmet(offer, page, other, tally) { is_listed(offer, result) }
      }
    }
  }

  @directory.pages.flat_map(page => page.offers.flat_map(other => @list_unmet(page, other, tally)))
}

fn Shop.list_unmet_in_feed(
  self,
  items: [Item],
  outcomes: [Outcome],
  tally: Tally,
) -> List<Problem> {
  proved require outcomes.size == items.size
  claim every at, item in items {
    if outcomes[at] is :matched(_) { @has_unmet_for(item, tally, result) }
  }

  var problems = List<Problem>()
  for at, item in items {
    invariant every done in 0..at {
      if outcomes[done] is :matched(_) { @has_unmet_for(items[done], tally, problems) }
    }

    if outcomes[at] is :matched(_) { problems.append(@list_unmet_for(item, tally)) }
  }

  problems
}

fn Shop.list_unmet_for(self, item: Item, tally: Tally) -> List<Problem> {
  claim @has_unmet_for(item, tally, result)

  @directory.pages_for(item).flat_map(at => @list_unmet(@directory.pages[at], item.offer, tally))
}

fn Shop.list_unmet(self, page: Page, other: Offer, tally: Tally) -> List<Problem> {
  claim every offer in page.offers {
    if @is_unmet(offer, page, other, tally) { is_listed(offer, result) }
  }

  page.offers.filter(offer => @is_unmet(offer, page, other, tally)).map(offer => Problem {
    location: offer.location,
    message: "this offer couldn't be paired with its variant in the {other.source.label}",
  })
}

// Whether an offer should have been compared with `other`'s source, and nothing says that it
// wasn't.
fn Shop.is_unmet(self, offer: Offer, page: Page, other: Offer, tally: Tally) -> Bool {
  @is_json_ld_for(offer, other)
    and not (tally.listed.has(offer.location) or tally.listed.has(other.location))
    and not page.offers.any(twin => {
      twin.price == offer.price
        and twin.availability == offer.availability
        and @is_json_ld_for(twin, other)
        and tally.meetings.has((twin, other.source))
    })
}

fn Shop.is_json_ld_for(self, offer: Offer, other: Offer) -> Bool {
  offer.source == :json_ld
    and other.source != :json_ld
    and is_plainly_same(offer, other, @item_codes())
}
