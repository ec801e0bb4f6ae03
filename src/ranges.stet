// Compares each price range that a page shows with the cheapest and dearest of its feed items.
import ./audit { Outcome }
import ./feed { Item }
import ./offer { Ends, Location, Price, Range, are_different_currencies, are_different_prices }
import ./page { Page, ShownRange }
import ./variant { Terms, Variant, are_different_sizes, may_be_same }

// The price of a feed item that's matched with a page.
pub data Quote {
  id: Text,
  location: Location,
  price: Price,
  file: Text,               // The page's.
  variants: List<Variant>,  // Each source's, since the feed may leave out the size.
}

// `extremes` is none if the range can't be compared.
pub data RangeCheck { location: Location, ends: Ends, extremes: Extremes? }

// Returns a check of each range, in the order of pages and lines.
pub fn check_ranges(items: [Item], outcomes: [Outcome], pages: [Page]) -> List<RangeCheck> {
  require items.size == outcomes.size

  // Every range is checked against its own page's items, and nothing else is checked.
  claim result == pages.flat_map(page => page.ranges.map(shown => {
    check_range(shown, quotes_in(items, outcomes).filter(quote => quote.file == page.file))
  }))

  by_page = quotes_in(items, outcomes).group_by(quote => quote.file)
  pages.flat_map(page => {
    quotes = by_page.get(page.file) else []
    page.ranges.map(shown => check_range(shown, quotes))
  })
}

fn check_range(shown: ShownRange, quotes: [Quote]) -> RangeCheck {
  RangeCheck {
    location: shown.location,
    ends: shown.range.ends,
    extremes: compare(shown.range, quotes),
  }
}

fn quotes_in(items: [Item], outcomes: [Outcome]) -> List<Quote> {
  require items.size == outcomes.size

  // Each matched item that has a price has a quote, and no other does.
  claim every quote in result {
    any at, item in items { is_quote_of(quote, item, outcomes[at]) }
  }

  claim every at, item in items {
    if outcomes[at] is :matched(_) and item.offer.price is not none {
      result.any(quote => is_quote_of(quote, item, outcomes[at]))
    }
  }

  var quotes = List<Quote>()
  for at, item in items {
    if quote_of(item, outcomes[at]) is some(quote) { quotes.push(quote) }
  }

  quotes
}

spec fn is_quote_of(quote: Quote, item: Item, outcome: Outcome) -> Bool {
  :matched(comparison) = outcome else return false
  quote.id == item.id
    and quote.location == item.offer.location
    and item.offer.price == quote.price
    and comparison.offers.get(1) is some(on_page)
    and quote.file == on_page.location.file
    and quote.variants == comparison.offers.map(offer => offer.variant)
}

fn quote_of(item: Item, outcome: Outcome) -> Quote? {
  :matched(comparison) = outcome else return none
  Quote {
    id: item.id,
    location: item.offer.location,
    price: try item.offer.price,
    file: comparison.offers[1].location.file,
    variants: comparison.offers.map(offer => offer.variant),
  }
}

pub data Extremes { cheapest: Quote, dearest: Quote }

// Returns what a range's ends are compared with, or none if they can't be.
fn compare(range: Range, quotes: [Quote]) -> Extremes? {
  // A subscription's range is never compared with a one-time price, nor the other way round. Nor is
  // one that's surely for one size compared with another.
  claim if result is some(found) {
    does_no_harm(range, found.cheapest) and does_no_harm(range, found.dearest)
  }

  // An end is only said to differ from the cheapest or dearest item that the range is plainly for.
  claim if result is some(found) and not found.are_ends(range.ends) {
    not range.may_be_another_products
      and range.variant.terms is not :unclear
      and found.are_extremes_of(quotes, range.variant)
  }

  // It only passes by agreeing with the cheapest and dearest of those, or of a wider reading.
  claim if result is some(found) {
    readings_of(range).any(reading => found.are_extremes_of(quotes, reading))
  }

  // A range whose ends are right passes.
  claim every right: Extremes {
    if right.are_extremes_of(quotes, range.variant) and right.are_ends(range.ends) {
      result is some(found) and found.are_ends(range.ends)
    }
  }

  // A plain range is compared if there are items for it, all in one currency.
  claim if not range.may_be_another_products and range.variant.terms is not :unclear {
    result is not none or not can_compare(quotes, range.variant)
  }

  for reading in readings_of(range) {
    if extremes_for(reading, quotes) is some(found) and found.agree_with(range.ends) {
      return found
    }
  }

  is_doubtful = range.may_be_another_products or range.variant.terms is :unclear
  if is_doubtful { none } else { extremes_for(range.variant, quotes) }
}

pub spec fn Extremes.are_ends(self, ends: Ends) -> Bool {
  not (are_different_prices(ends.low, @cheapest.price)
    or are_different_prices(ends.high, @dearest.price))
}

spec fn does_no_harm(range: Range, quote: Quote) -> Bool {
  every variant in quote.variants {
    not (range.variant.terms is :one_time and variant.terms is :subscription(_))
      and not (range.variant.terms is :subscription(_) and variant.terms is :one_time)
      and not (range.is_size_sure and are_different_sizes(range.variant, variant))
  }
}

// Of equal prices, each is the first in the feed.
spec fn Extremes.are_extremes_of(self, quotes: [Quote], reading: Variant) -> Bool {
  own = quotes.filter(quote => is_for(reading, quote))
  can_compare(quotes, reading)
    and own.first_where(quote => own.all(other => quote.price.amount <= other.price.amount))
      == @cheapest
    and own.first_where(quote => own.all(other => quote.price.amount >= other.price.amount))
      == @dearest
}

spec fn can_compare(quotes: [Quote], reading: Variant) -> Bool {
  own = quotes.filter(quote => is_for(reading, quote))
  not own.is_empty() and own.all(a => own.all(b => not are_different_currencies(a.price, b.price)))
}

spec fn is_for(reading: Variant, quote: Quote) -> Bool {
  every variant in quote.variants {
    may_be_same(reading, variant)
      or (reading.terms is :unclear
        and may_be_same(Variant { ..reading, terms: variant.terms }, variant))
  }
}

fn Extremes.agree_with(self, ends: Ends) -> Bool {
  claim result == @are_ends(ends)

  ends.low.agrees_with(@cheapest.price) and ends.high.agrees_with(@dearest.price)
}

// A range may be meant for more than the wording near it says, and it's right if it's right for
// that.
fn readings_of(range: Range) -> List<Variant> {
  own = range.variant
  terms: Terms = if own.terms is :subscription(_) { :subscription(none) } else { own.terms }
  wider = if range.is_size_sure { Variant { ..own, grind: none, terms } } else { Variant { terms } }
  var readings: List<Variant> = [own, wider]
  if terms is :unclear {
    readings.extend([
      Variant { ..own, terms: :one_time },
      Variant { ..own, terms: :subscription(none) },
      Variant { ..wider, terms: :one_time },
      Variant { ..wider, terms: :subscription(none) },
    ])
  }

  readings
}

fn extremes_for(reading: Variant, quotes: [Quote]) -> Extremes? {
  claim (result is not none) == can_compare(quotes, reading)
  claim if result is some(found) {
    found.are_extremes_of(quotes, reading)
      and is_for(reading, found.cheapest)
      and is_for(reading, found.dearest)
  }

  covered = quotes.filter(quote => quote.variants.all(variant => takes_in(reading, variant)))
  if not covered.all(a => covered.all(b => a.price.shares_currency(b.price))) { return none }

  Extremes {
    cheapest: try covered.min_by(quote => quote.price.amount),
    dearest: try covered.max_by(quote => quote.price.amount),
  }
}

// Here unclear terms stand for both kinds, as in "One-time or subscription: $16 – $55".
fn takes_in(reading: Variant, variant: Variant) -> Bool {
  terms = if reading.terms is :unclear { variant.terms } else { reading.terms }
  Variant { ..reading, terms }.is_compatible(variant)
}
