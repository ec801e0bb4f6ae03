// An offer may be compared with one source, while a choice in another keeps it from that one. This
// goes over a finished audit, and lists each offer in JSON-LD that would pass in that way.
part of audit

fn Shop.list_skipped(self, items: [Item], edit found: Audit) {
  tally = Tally(found)
  var skipped = Set<Problem>()
  for page in @directory.pages {
    for other in page.offers { skipped.extend(@find_skipped(page, other, tally)) }
  }

  for at, item in items {
    if found.outcomes[at] is :unmatched(_) { continue }

    for page in @directory.pages_for(item) {
      skipped.extend(@find_skipped(@directory.pages[page], item.offer, tally))
    }
  }

  found.undecided.extend(skipped.keys())
}

type Tally {
  compared: Set<(Offer, Source)>,  // Each offer in JSON-LD, with each source that it has met.
  listed: Set<Location>,
}

fn Tally.new(found: Audit) -> Tally {
  var compared = Set<(Offer, Source)>()
  for outcome in found.outcomes {
    if outcome is :matched(comparison) { compared.extend(meetings_in(comparison)) }
  }

  for comparison in found.outside_feed { compared.extend(meetings_in(comparison)) }
  Tally { compared, listed: Set.of(found.undecided.map(problem => problem.location)) }
}

fn meetings_in(comparison: Comparison) -> List<(Offer, Source)> {
  var meetings = List<(Offer, Source)>()
  for offer in comparison.offers {
    if offer.source != :json_ld { continue }

    for other in comparison.offers { meetings.push((offer, other.source)) }
  }

  meetings
}

// Lists a page's offers in JSON-LD that should have been compared with `other`'s source.
fn Shop.find_skipped(self, page: Page, other: Offer, tally: Tally) -> List<Problem> {
  if other.source == :json_ld or tally.listed.has(other.location) { return [] }

  alike = page.offers.filter(
    offer => offer.source == :json_ld and is_plainly_same(offer, other, @item_codes())
  )
  met = alike.filter(offer => tally.compared.has((offer, other.source)))
  skipped = alike.filter(offer => {
    not tally.listed.has(offer.location)
      and not met.any(twin => twin.price == offer.price and twin.availability == offer.availability)
  })

  skipped.map(offer => Problem {
    location: offer.location,
    message: "this offer couldn't be paired with its variant in the {other.source.label}",
  })
}

// Each offer in JSON-LD for `other`'s variant is listed, or has the price and stock of one that's
// compared with that source, if only itself. Otherwise `other` is listed.
spec fn skips_none(page: Page, other: Offer, shop: Shop, found: Audit) -> Bool {
  other.source == :json_ld or is_listed(other, found.undecided) or every offer in page.offers {
    if is_json_ld_for(offer, other, shop) {
      is_listed(offer, found.undecided) or any twin in page.offers {
        is_json_ld_for(twin, other, shop)
          and twin.price == offer.price
          and twin.availability == offer.availability
          and has_met(twin, other.source, found.outcomes, found.outside_feed)
      }
    }
  }
}

spec fn is_json_ld_for(offer: Offer, other: Offer, shop: Shop) -> Bool {
  offer.source == :json_ld and is_plainly_same(offer, other, shop.item_codes())
}

spec fn is_listed(offer: Offer, problems: [Problem]) -> Bool {
  problems.any(problem => problem.location == offer.location)
}

spec fn has_met(
  offer: Offer,
  source: Source,
  outcomes: [Outcome],
  outside_feed: [Comparison],
) -> Bool {
  outside_feed.any(comparison => comparison.offers.has(offer) and comparison.has_source(source))
    or any outcome in outcomes {
      outcome is :matched(comparison)
        and comparison.offers.has(offer)
        and comparison.has_source(source)
    }
}
