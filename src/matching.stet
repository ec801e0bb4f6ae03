// Finds the offers on a page that are for the same variant as a given offer: first by code, and
// then by size, grind and terms. Where several variants fit equally well, it doesn't guess.
import ./address { is_link_code }
import ./comparison { Comparison, has_room_for }
import ./offer { Offer, Source }
import ./variant { Bag, are_different_sizes, may_be_same }

// `rivals` are the offers that fit, but were left out because they can't all be the one that's
// meant.
pub data Search { comparison: Comparison, rivals: List<Offer> }

pub fn Search.has_match(self) -> Bool { @comparison.spans_sources() }

// Returns the codes that are used for more than one size, and so don't name a variant by
// themselves.
pub fn codes_across_sizes(offers: [Offer]) -> Set<Text> {
  claim every code in result { is_for_two_sizes(code, offers) }

  var sizes = Map<Text, Bag>(), codes = Set<Text>()
  for offer in offers {
    bag = offer.variant.bag else continue
    for code in offer.codes {
      invariant every known, size in sizes {
        offers.any(other => other.codes.has(known) and other.variant.bag == size)
      }

      invariant every known in codes { is_for_two_sizes(known, offers) }

      if not sizes.get_or_insert(code, bag).is_same_size(bag) { codes.add(code) }
    }
  }

  codes
}

pub spec fn is_for_two_sizes(code: Text, offers: [Offer]) -> Bool {
  any a in offers {
    any b in offers {
      a.codes.has(code) and b.codes.has(code) and are_different_sizes(a.variant, b.variant)
    }
  }
}

// Returns the codes that a page gives to several variants, as it may a part number. JSON-LD often
// has no sizes to show that, so this goes by their other codes, in one source or in the feed.
pub fn codes_across_variants(offers: [Offer], feed_codes: Set<Text>) -> List<Text> {
  if offers.all(offer => offer.source != :json_ld) { return [] }

  offers.flat_map(a => a.codes.filter(code => offers.any(b => {
    b.codes.has(code)
      and are_coded_apart(a, b)
      and (a.source == b.source
        or (has_own_item(a, b, feed_codes) and has_own_item(b, a, feed_codes)))
  })))
}

fn has_own_item(offer: Offer, other: Offer, feed_codes: Set<Text>) -> Bool {
  offer.codes.any(code => feed_codes.has(code) and not other.codes.has(code))
}

pub data Codes {
  across_sizes: read Set<Text>,
  across_variants: read Set<Text>,
  in_own_source: read Set<Text>,  // Every code in the source of the offer that's being matched.
}

pub fn search(wanted: Offer, offers: [Offer], codes: Codes) -> Search {
  claim result.comparison.offers[0] == wanted
  claim every offer in result.comparison.offers { offer == wanted or offers.has(offer) }

  // A source with a fitting offer is left out only if there's a real choice to be made.
  claim every offer in offers {
    if fits(wanted, offer, codes) and has_room_for(result.comparison, offer) {
      result.comparison.has_source(offer.source) or is_ambiguous(wanted, offers)
    }
  }

  // Without such a choice, no offer keeps out another.
  claim every offer in offers {
    if offer.source != :feed and may_be_same(wanted.variant, offer.variant) {
      has_room_for(result.comparison, offer) or is_ambiguous(wanted, offers)
    }
  }

  var comparison = Comparison(wanted)
  own_repeats = offers.filter(offer => is_repeat(wanted, offer))
  if is_one_variant(own_repeats, wanted) { add_all(edit comparison, own_repeats) }

  add_by_code(edit comparison, offers, codes)
  described = add_by_description(edit comparison, offers, codes)

  // JSON-LD isn't beside the wording that it's about, so its only tie to the rest may be the code
  // of an offer that was just found by its size.
  if offers.any(offer => offer.source == :json_ld) { add_by_code(edit comparison, offers, codes) }

  rivals = described.filter(offer => not comparison.has_source(offer.source))
  Search { comparison, rivals }
}

// Returns the offers that fit best, whether or not it could add them.
fn add_by_description(edit comparison: Comparison, offers: [Offer], codes: Codes) -> List<Offer> {
  claim grew_from(comparison, old comparison, offers)
  claim every offer in offers {
    if fits(comparison.offers[0], offer, codes) and has_room_for(old comparison, offer) {
      comparison.has_source(offer.source) or is_ambiguous(comparison.offers[0], offers)
    }
  }

  wanted = comparison.offers[0]
  described = best_fits(comparison, offers, :page, codes)
    + best_fits(comparison, offers, :microdata, codes)
    + best_fits(comparison, offers, :json_ld, codes)
  prove every offer in described {
    offers.has(offer) and may_be_same(wanted.variant, offer.variant)
  }

  if is_one_variant(described, wanted) {
    add_all(edit comparison, described)
  } else if comparison.spans_sources() {
    // Once a code has made a match, a choice in one source doesn't keep out another.
    add_all(edit comparison, without_disputed_sources(described, wanted))
  }

  described
}

fn without_disputed_sources(offers: [Offer], wanted: Offer) -> List<Offer> {
  claim every offer in result { offers.has(offer) }

  disputed = offers.filter(a => not offers.all(b => may_be_one(a, b, wanted)))
  offers.filter(offer => disputed.all(rival => rival.source != offer.source))
}

// It has lost nothing, and gained only some of `offers`.
spec fn grew_from(comparison: Comparison, before: Comparison, offers: [Offer]) -> Bool {
  comparison.offers[0] == before.offers[0]
    and before.offers.all(offer => comparison.offers.has(offer))
    and comparison.offers.all(offer => before.offers.has(offer) or offers.has(offer))
}

fn add_by_code(edit comparison: Comparison, offers: [Offer], codes: Codes) {
  claim grew_from(comparison, old comparison, offers)

  // Any source may know a code that leads to another, so these turns have them in every order.
  for source in [Source.microdata, :page, :microdata, :json_ld, :microdata, :page, :microdata] {
    add_source_by_code(edit comparison, offers, source, codes)
    if source == :json_ld { add_restatements(edit comparison, offers, codes) }
  }
}

fn add_source_by_code(edit comparison: Comparison, offers: [Offer], source: Source, codes: Codes) {
  claim grew_from(comparison, old comparison, offers)

  found = closest(comparison, offers, source, offer => fits_by_code(comparison, offer, codes))
  if found.is_empty() { return }

  repeats = offers.filter(offer => {
    offer.codes.is_empty() and comparison.accepts(offer) and found.any(one => is_repeat(one, offer))
  })

  if is_one_variant(found + repeats, comparison.offers[0]) {
    add_all(edit comparison, found + repeats)
  }
}

// Each of a page's scripts may know a variant in its own way: by a code, a url or a size.
fn add_restatements(edit comparison: Comparison, offers: [Offer], codes: Codes) {
  claim grew_from(comparison, old comparison, offers)

  if not comparison.has_source(:json_ld) { return }

  loop {
    candidates = offers.filter(offer => is_restatement(comparison, offer, codes))
    best = candidates.max_by(offer => closeness(comparison, offer)) else return
    add_all(edit comparison, [best])
  }
}

fn is_restatement(comparison: Comparison, offer: Offer, codes: Codes) -> Bool {
  members = comparison.offers
  offer.source == :json_ld
    and comparison.accepts(offer)
    and not members.has(offer)
    and members.all(member => may_be_one(member, offer, members[0]))
    and (fits_by_code(comparison, offer, codes)
      or (fits_by_description(comparison, offer, codes)
        and members.any(member => offer.variant.covers(member.variant))))
}

// Whether a code or a size shows that an offer is for the wanted variant, if nothing rules that
// out.
pub spec fn fits(wanted: Offer, offer: Offer, codes: Codes) -> Bool {
  if wanted.variant.bag is not none and offer.variant.bag is not none {
    offer.variant.grind == wanted.variant.grind
      or offer.codes.any(code => wanted.codes.has(code))
      or offer.codes.all(code => not codes.in_own_source.has(code))
  } else {
    offer.codes.any(
      code => wanted.codes.has(code)
        and not codes.across_sizes.has(code)
        and (wanted.source == :feed or not codes.across_variants.has(code))
    )
  }
}

// Whether two offers name one variant, by the same wording or by a code that's no other's.
pub fn is_plainly_same(a: Offer, b: Offer, codes: Codes) -> Bool {
  claim if may_be_same(a.variant, b.variant)
      and a.variant.bag is not none
      and b.variant.bag is not none
      and a.variant.grind == b.variant.grind
      and a.variant.terms == b.variant.terms {
    result or not (a.codes.is_empty() or b.codes.is_empty())
  }

  claim if may_be_same(a.variant, b.variant) {
    every code in a.codes {
      if b.codes.has(code) {
        result or codes.across_sizes.has(code) or codes.across_variants.has(code)
      }
    }
  }

  if not a.variant.is_compatible(b.variant) { return false }

  (compare_wording(a, b) == :alike and not are_coded_apart(a, b))
    or a.codes.any(code => b.codes.has(code) and codes.names_one_variant(code, a))
}

// Whether two offers could each be the wanted one, but not both.
pub spec fn is_ambiguous(wanted: Offer, offers: [Offer]) -> Bool {
  any a in offers {
    any b in offers {
      may_be_same(wanted.variant, a.variant)
        and may_be_same(wanted.variant, b.variant)
        and are_rivals(a, b, wanted)
    }
  }
}

// Two offers from one source are for two variants, unless they say alike which variant that is.
spec fn are_rivals(a: Offer, b: Offer, wanted: Offer) -> Bool {
  are_alike = a.variant.bag is not none
    and b.variant.bag is not none
    and a.variant.grind == b.variant.grind
    and a.variant.terms == b.variant.terms
    and (a.codes.is_empty() or b.codes.is_empty() or a.codes.any(code => b.codes.has(code)))
  not may_be_same(a.variant, b.variant)
    or (a.source == b.source and a != b and not are_alike and not may_restate(a, b, wanted))
}

fn add_all(edit comparison: Comparison, offers: [Offer]) {
  claim comparison.offers == (old comparison).offers + offers

  for offer in offers {
    if not comparison.add(offer) { panic("these offers fit the comparison and one another") }
  }
}

fn best_fits(comparison: Comparison, offers: [Offer], source: Source, codes: Codes) -> List<Offer> {
  claim every offer in result {
    offers.has(offer) and offer.source == source and has_room_for(comparison, offer)
  }

  claim every offer in offers {
    if offer.source == source
        and fits(comparison.offers[0], offer, codes)
        and has_room_for(comparison, offer) {
      comparison.has_source(source) or not result.is_empty()
    }
  }

  closest(comparison, offers, source, offer => {
    fits_by_code(comparison, offer, codes) or fits_by_description(comparison, offer, codes)
  })
}

fn fits_by_code(comparison: Comparison, offer: Offer, codes: Codes) -> Bool {
  comparison.offers.any(member => {
    are_both_sized = member.variant.bag is not none and offer.variant.bag is not none
    offer.codes.any(
      code => member.codes.has(code) and (are_both_sized or codes.names_one_variant(code, member))
    )
  })
}

// A feed item's own code is trusted further, since an item that it leaves in doubt is reported.
fn Codes.names_one_variant(self, code: Str, holder: Offer) -> Bool {
  not @across_sizes.has(code) and (holder.source == :feed or not @across_variants.has(code))
}

fn fits_by_description(comparison: Comparison, offer: Offer, codes: Codes) -> Bool {
  // An offer with no grind covers every grind, unless its code shows that it means some other one.
  is_spoken_for = offer.codes.any(code => codes.in_own_source.has(code))
    and comparison.offers.all(member => member.variant.grind != offer.variant.grind)

  offer.variant.bag is not none
    and comparison.offers.any(member => member.variant.bag is not none)
    and not is_spoken_for
}

// Returns a source's offers that fit best, or none if the comparison has that source already.
fn closest(
  comparison: Comparison,
  offers: [Offer],
  source: Source,
  is_candidate: fn(Offer) -> Bool,
) -> List<Offer> {
  if comparison.has_source(source) { return [] }

  candidates = offers.filter(
    offer => offer.source == source and comparison.accepts(offer) and is_candidate(offer)
  )
  best = candidates.map(offer => closeness(comparison, offer)).max()
  candidates.filter(offer => closeness(comparison, offer) == best)
}

// The same grind or terms beat ones that merely don't conflict, and "ground" beats no grind at all.
fn closeness(comparison: Comparison, offer: Offer) -> (Bool, Bool, Bool) {
  grind = comparison.offers.filter_map(member => member.variant.grind).first()
  interval = comparison.offers.filter_map(member => member.variant.interval()).first()
  (
    offer.variant.grind == grind,
    offer.variant.interval() == interval,
    offer.variant.grind is not none,
  )
}

fn is_one_variant(offers: [Offer], wanted: Offer) -> Bool {
  claim result == every a in offers {
    every b in offers { not are_rivals(a, b, wanted) }
  }

  offers.all(a => offers.all(b => may_be_one(a, b, wanted)))
}

// Whether two offers that each fit the wanted one can both be its variant.
fn may_be_one(a: Offer, b: Offer, wanted: Offer) -> Bool {
  claim result == not are_rivals(a, b, wanted)

  a.variant.is_compatible(b.variant)
    and (a.source != b.source or a == b or is_repeat(a, b) or may_restate(a, b, wanted))
}

// Two such offers in JSON-LD needn't say alike which variant they are, if nothing tells them apart.
fn may_restate(a: Offer, b: Offer, wanted: Offer) -> Bool {
  if a.source != :json_ld or b.source != :json_ld { return false }

  has_all_codes =
    a.codes.all(code => wanted.codes.has(code)) and b.codes.all(code => wanted.codes.has(code))
  compare_wording(a, b) != :apart and (has_all_codes or not are_coded_apart(a, b))
}

// Two offers' grinds and terms show nothing unless each has a size too.
type Likeness = alike | apart | unsized

fn compare_wording(a: Offer, b: Offer) -> Likeness {
  if a.variant.bag is none or b.variant.bag is none { return :unsized }

  is_alike = a.variant.grind == b.variant.grind and a.variant.terms == b.variant.terms
  if is_alike { :alike } else { :apart }
}

// Whether two offers have different urls or, failing those, each has a code that the other lacks.
fn are_coded_apart(a: Offer, b: Offer) -> Bool {
  if a.codes.first_where(code => is_link_code(code)) is some(link)
      and b.codes.any(code => is_link_code(code)) {
    return not b.codes.has(link)
  }

  a.codes.any(code => not (is_link_code(code) or b.codes.has(code)))
    and b.codes.any(code => not (is_link_code(code) or a.codes.has(code)))
}

// A source may give one variant twice, as at the top of a page and again in its menu.
fn is_repeat(a: Offer, b: Offer) -> Bool {
  a.source == b.source
    and compare_wording(a, b) == :alike
    and a.variant.is_compatible(b.variant)
    and (a.codes.is_empty() or b.codes.is_empty() or a.shares_code(b))
    and a != b
}
