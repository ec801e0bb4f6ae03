// Offers that are compared with one another, and what comparing them shows. Disagreements are only
// found inside a Comparison, so its claims hold however the offers were matched.
import ./offer { Offer, Source, are_different_prices }
import ./variant { are_different_sizes, may_be_same }

pub type Comparison { pub readonly offers: List<Offer> }
  claim @offers.size >= 1

  // A subscription price is never compared with a one-time price.
  claim every a in @offers {
    every b in @offers {
      not (a.variant.terms is :subscription(_) and b.variant.terms is :one_time)
    }
  }

  // One bag size is never compared with another.
  claim every a in @offers {
    every b in @offers { not are_different_sizes(a.variant, b.variant) }
  }

  // Nor is one grind or interval, and a price whose terms are unclear is compared with none.
  claim every at, a in @offers {
    every other, b in @offers { at == other or may_be_same(a.variant, b.variant) }
  }

  // A feed item can only begin a comparison, so it can't be drawn into another item's.
  claim every at in 1..@offers.size { @offers[at].source != :feed }

pub fn Comparison.new(first: Offer) -> Comparison { Comparison { offers: [first] } }

pub fn Comparison.accepts(self, offer: Offer) -> Bool {
  claim result == has_room_for(self, offer)

  offer.source != :feed and @offers.all(member => member.variant.is_compatible(offer.variant))
}

pub spec fn has_room_for(comparison: Comparison, offer: Offer) -> Bool {
  offer.source != :feed
    and every member in comparison.offers { may_be_same(member.variant, offer.variant) }
}

// Returns false if the offer doesn't belong with those that are here.
pub fn Comparison.add(edit self, offer: Offer) -> Bool {
  claim result == has_room_for(old self, offer)
  claim @offers == if result { old @offers + [offer] } else { old @offers }

  if not @accepts(offer) { return false }

  @offers.push(offer)
  true
}

pub fn Comparison.has_source(self, source: Source) -> Bool {
  @offers.any(offer => offer.source == source)
}

pub fn Comparison.spans_sources(self) -> Bool {
  @offers.any(offer => offer.source != @offers[0].source)
}

pub type Field = price | availability

fn states(offer: Offer, field: Field) -> Bool {
  match field {
    :price => offer.price is not none
    :availability => offer.availability is not none
  }
}

// An offer that says nothing contradicts nothing.
fn contradicts(a: Offer, b: Offer, field: Field) -> Bool {
  match field {
    :price => a.price is some(mine) and b.price is some(theirs) and not mine.agrees_with(theirs)
    :availability => states(a, field) and states(b, field) and a.availability != b.availability
  }
}

pub fn Comparison.disagrees_on(self, field: Field) -> Bool {
  // No difference in an amount, a currency or stock is missed, and nothing else raises an alarm.
  claim result == has_difference(self, field)

  @offers.any(a => @offers.any(b => contradicts(a, b, field)))
}

// Returns the source that contradicts all the others that speak, if two or more do and they agree.
pub fn Comparison.lone_source(self, field: Field) -> Source? {
  // A source is named if it stands alone, and never otherwise.
  claim every source: Source { (result == source) == is_outvoted(self, source, field) }

  // A source that's named has something to answer for.
  claim if result is not none { has_difference(self, field) }

  for source in Source.all {
    if @stands_alone(source, field) { return source }
  }

  none
}

fn Comparison.stands_alone(self, source: Source, field: Field) -> Bool {
  claim result == is_outvoted(self, source, field)

  witnesses =
    @offers.filter_map(a => if a.source != source and states(a, field) { a.source } else { none })
  two_others_speak = witnesses.any(other => other != witnesses[0])
  others_agree = @offers.all(a => {
    @offers.all(b => a.source == source or b.source == source or not contradicts(a, b, field))
  })

  contradicts_others = @offers.any(a => {
    a.source == source
      and @offers.all(b => b.source == source or not states(b, field) or contradicts(a, b, field))
  })

  two_others_speak and others_agree and contradicts_others
}

pub spec fn has_difference(comparison: Comparison, field: Field) -> Bool {
  any a in comparison.offers {
    any b in comparison.offers { differ(a, b, field) }
  }
}

// At least two other sources speak, all that do agree, and one of this source's offers differs from
// them all.
pub spec fn is_outvoted(comparison: Comparison, lone: Source, field: Field) -> Bool {
  offers = comparison.offers
  others_speak = any a in offers {
    any b in offers {
      a.source != lone
        and b.source != lone
        and a.source != b.source
        and speaks(a, field)
        and speaks(b, field)
    }
  }

  others_agree = every a in offers {
    every b in offers {
      a.source == lone or b.source == lone or not differ(a, b, field)
    }
  }

  others_speak and others_agree and any a in offers {
    a.source == lone and every b in offers {
      b.source == lone or not speaks(b, field) or differ(a, b, field)
    }
  }
}

spec fn speaks(offer: Offer, field: Field) -> Bool {
  (field is :price and offer.price is not none)
    or (field is :availability and offer.availability is not none)
}

spec fn differ(a: Offer, b: Offer, field: Field) -> Bool {
  match field {
    :price => a.price is some(one) and b.price is some(other) and are_different_prices(one, other)
    :availability => a.availability is some(one) and b.availability is some(other) and one != other
  }
}
