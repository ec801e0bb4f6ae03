// Finds the offers on a page that are for the same variant as a given offer: first by code, and
// then by size, grind and terms. Where several variants fit equally well, it doesn't guess.
import ./comparison { Comparison, has_room_for }
import ./offer { Offer, Source }
import ./variant { Bag, are_different_sizes, may_be_same }

// `rivals` are the offers that fit, but were left out because they can't all be the one that's
// meant.
pub data Search { comparison: Comparison, rivals: List<Offer> }

pub fn Search.has_match(self) -> Bool { @comparison.spans_sources() }

// Returns the codes that are used for more than one size, and so don't name a variant by
// themselves.
pub fn codes_across_sizes(offers: [Offer]) -> Set<Text> {
  claim every code in result { is_for_two_sizes(code, offers) }

  var sizes = Map<Text, Bag>(), codes = Set<Text>()
  for offer in offers {
    bag = offer.variant.bag else continue
    for code in offer.codes {
      invariant every known, size in sizes {
        offers.any(other => other.codes.has(known) and other.variant.bag == size)
      }

      invariant every known in codes { is_for_two_sizes(known, offers) }

      if not sizes.get_or_insert(code, bag).is_same_size(bag) { codes.add(code) }
    }
  }

  codes
}

pub spec fn is_for_two_sizes(code: Text, offers: [Offer]) -> Bool {
  any a in offers {
    any b in offers {
      a.codes.has(code) and b.codes.has(code) and are_different_sizes(a.variant, b.variant)
    }
  }
}

pub data Codes {
  across_sizes: read Set<Text>,
  in_own_source: read Set<Text>,  // Every code in the source of the offer that's being matched.
}

pub fn search(wanted: Offer, offers: [Offer], codes: Codes) -> Search {
  claim result.comparison.offers[0] == wanted
  claim every offer in result.comparison.offers { offer == wanted or offers.has(offer) }

  // A source with a fitting offer is left out only if there's a real choice to be made.
  claim every offer in offers {
    if fits(wanted, offer, codes) and has_room_for(result.comparison, offer) {
      result.comparison.has_source(offer.source) or is_ambiguous(wanted, offers)
    }
  }

  // Without such a choice, no offer keeps out another.
  claim every offer in offers {
    if offer.source != :feed and may_be_same(wanted.variant, offer.variant) {
      has_room_for(result.comparison, offer) or is_ambiguous(wanted, offers)
    }
  }

  var comparison = Comparison(wanted)
  own_repeats = offers.filter(offer => is_repeat(wanted, offer))
  if is_one_variant(own_repeats) { add_all(edit comparison, own_repeats) }

  // Any source may know a code that leads to another, so these turns have them in every order.
  for source in [Source.microdata, :page, :microdata, :json_ld, :microdata, :page, :microdata] {
    found = closest(comparison, offers, source, offer => fits_by_code(comparison, offer, codes))
    if found.is_empty() { continue }

    repeats = offers.filter(offer => {
      offer.codes.is_empty()
        and comparison.accepts(offer)
        and found.any(one => is_repeat(one, offer))
    })

    if is_one_variant(found + repeats) { add_all(edit comparison, found + repeats) }
  }

  described = best_fits(comparison, offers, :page, codes)
    + best_fits(comparison, offers, :microdata, codes)
    + best_fits(comparison, offers, :json_ld, codes)
  if not is_one_variant(described) { return Search { comparison, rivals: described } }

  add_all(edit comparison, described)
  Search { comparison, rivals: [] }
}

// Whether a code or a size shows that an offer is for the wanted variant, if nothing rules that
// out.
pub spec fn fits(wanted: Offer, offer: Offer, codes: Codes) -> Bool {
  if wanted.variant.bag is not none and offer.variant.bag is not none {
    offer.variant.grind == wanted.variant.grind
      or offer.codes.any(code => wanted.codes.has(code))
      or offer.codes.all(code => not codes.in_own_source.has(code))
  } else {
    offer.codes.any(code => wanted.codes.has(code) and not codes.across_sizes.has(code))
  }
}

// Whether two offers could each be the wanted one, but not both.
pub spec fn is_ambiguous(wanted: Offer, offers: [Offer]) -> Bool {
  any a in offers {
    any b in offers {
      may_be_same(wanted.variant, a.variant)
        and may_be_same(wanted.variant, b.variant)
        and are_rivals(a, b)
    }
  }
}

// Two offers from one source are for two variants, unless they say alike which variant that is.
spec fn are_rivals(a: Offer, b: Offer) -> Bool {
  are_alike = a.variant.bag is not none
    and b.variant.bag is not none
    and a.variant.grind == b.variant.grind
    and a.variant.terms == b.variant.terms
    and (a.codes.is_empty() or b.codes.is_empty() or a.codes.any(code => b.codes.has(code)))
  not may_be_same(a.variant, b.variant) or (a.source == b.source and a != b and not are_alike)
}

fn add_all(edit comparison: Comparison, offers: [Offer]) {
  claim comparison.offers == (old comparison).offers + offers

  for offer in offers {
    if not comparison.add(offer) { panic("these offers fit the comparison and one another") }
  }
}

fn best_fits(comparison: Comparison, offers: [Offer], source: Source, codes: Codes) -> List<Offer> {
  claim every offer in result {
    offers.has(offer) and offer.source == source and has_room_for(comparison, offer)
  }

  claim every offer in offers {
    if offer.source == source
        and fits(comparison.offers[0], offer, codes)
        and has_room_for(comparison, offer) {
      comparison.has_source(source) or not result.is_empty()
    }
  }

  closest(comparison, offers, source, offer => {
    fits_by_code(comparison, offer, codes) or fits_by_description(comparison, offer, codes)
  })
}

fn fits_by_code(comparison: Comparison, offer: Offer, codes: Codes) -> Bool {
  comparison.offers.any(member => {
    are_both_sized = member.variant.bag is not none and offer.variant.bag is not none
    offer.codes.any(
      code => member.codes.has(code) and (are_both_sized or not codes.across_sizes.has(code))
    )
  })
}

fn fits_by_description(comparison: Comparison, offer: Offer, codes: Codes) -> Bool {
  // An offer with no grind covers every grind, unless its code shows that it means some other one.
  is_spoken_for = offer.codes.any(code => codes.in_own_source.has(code))
    and comparison.offers.all(member => member.variant.grind != offer.variant.grind)

  offer.variant.bag is not none
    and comparison.offers.any(member => member.variant.bag is not none)
    and not is_spoken_for
}

// Returns a source's offers that fit best, or none if the comparison has that source already.
fn closest(
  comparison: Comparison,
  offers: [Offer],
  source: Source,
  is_candidate: fn(Offer) -> Bool,
) -> List<Offer> {
  if comparison.has_source(source) { return [] }

  candidates = offers.filter(
    offer => offer.source == source and comparison.accepts(offer) and is_candidate(offer)
  )
  best = candidates.map(offer => closeness(comparison, offer)).max()
  candidates.filter(offer => closeness(comparison, offer) == best)
}

// The same grind or terms beat ones that merely don't conflict, and "ground" beats no grind at all.
fn closeness(comparison: Comparison, offer: Offer) -> (Bool, Bool, Bool) {
  grind = comparison.offers.filter_map(member => member.variant.grind).first()
  interval = comparison.offers.filter_map(member => member.variant.interval()).first()
  (
    offer.variant.grind == grind,
    offer.variant.interval() == interval,
    offer.variant.grind is not none,
  )
}

fn is_one_variant(offers: [Offer]) -> Bool {
  claim result == every a in offers {
    every b in offers { not are_rivals(a, b) }
  }

  offers.all(a => offers.all(b => {
    a.variant.is_compatible(b.variant) and (a.source != b.source or a == b or is_repeat(a, b))
  }))
}

// A source may give one variant twice, as at the top of a page and again in its menu.
fn is_repeat(a: Offer, b: Offer) -> Bool {
  a.source == b.source
    and a.variant.bag is not none
    and b.variant.bag is not none
    and a.variant.is_compatible(b.variant)
    and (a.variant.grind, a.variant.terms) == (b.variant.grind, b.variant.terms)
    and (a.codes.is_empty() or b.codes.is_empty() or a.shares_code(b))
    and a != b
}
