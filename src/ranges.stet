// Compares each price range that a page shows with the cheapest and dearest of its feed items.
import ./audit { Outcome }
import ./feed { Item }
import ./offer { Ends, Location, Price, Range }
import ./page { Page, ShownRange }
import ./variant { Terms, Variant }

// The price of a feed item that's matched with a page.
pub data Quote {
  id: Text,
  location: Location,
  price: Price,
  file: Text,               // The page's.
  variants: List<Variant>,  // Each source's, since the feed may leave out the size.
}

// `extremes` is none if the range can't be compared.
pub data RangeCheck { location: Location, ends: Ends, extremes: Extremes? }

// Returns a check of each range, in the order of pages and lines.
pub fn check_ranges(items: [Item], outcomes: [Outcome], pages: [Page]) -> List<RangeCheck> {
  require items.size == outcomes.size

  by_page = quotes_in(items, outcomes).group_by(quote => quote.file)
  pages.flat_map(page => {
    quotes = by_page.get(page.file) else []
    page.ranges.map(shown => check_range(shown, quotes))
  })
}

fn check_range(shown: ShownRange, quotes: [Quote]) -> RangeCheck {
  RangeCheck {
    location: shown.location,
    ends: shown.range.ends,
    extremes: compare(shown.range, quotes),
  }
}

fn quotes_in(items: [Item], outcomes: [Outcome]) -> List<Quote> {
  require items.size == outcomes.size

  var quotes = List<Quote>()
  for at, item in items {
    if quote_of(item, outcomes[at]) is some(quote) { quotes.push(quote) }
  }

  quotes
}

fn quote_of(item: Item, outcome: Outcome) -> Quote? {
  :matched(comparison) = outcome else return none
  Quote {
    id: item.id,
    location: item.offer.location,
    price: try item.offer.price,
    file: comparison.offers[1].location.file,
    variants: comparison.offers.map(offer => offer.variant),
  }
}

pub data Extremes { cheapest: Quote, dearest: Quote }

// Returns what a range's ends are compared with, or none if they can't be.
fn compare(range: Range, quotes: [Quote]) -> Extremes? {
  for reading in readings_of(range) {
    if extremes_for(reading, quotes) is some(found) and found.agree_with(range.ends) {
      return found
    }
  }

  is_doubtful = range.may_be_another_products or range.variant.terms is :unclear
  if is_doubtful { none } else { extremes_for(range.variant, quotes) }
}

fn Extremes.agree_with(self, ends: Ends) -> Bool {
  ends.low.agrees_with(@cheapest.price) and ends.high.agrees_with(@dearest.price)
}

// A range may be meant for more than the wording near it says, and it's right if it's right for
// that.
fn readings_of(range: Range) -> List<Variant> {
  own = range.variant
  terms: Terms = if own.terms is :subscription(_) { :subscription(none) } else { own.terms }
  wider = if range.is_size_sure { Variant { ..own, grind: none, terms } } else { Variant { terms } }
  var readings: List<Variant> = [own, wider]
  if terms is :unclear {
    readings.extend([
      Variant { ..own, terms: :one_time },
      Variant { ..own, terms: :subscription(none) },
      Variant { ..wider, terms: :one_time },
      Variant { ..wider, terms: :subscription(none) },
    ])
  }

  readings
}

fn extremes_for(reading: Variant, quotes: [Quote]) -> Extremes? {
  covered = quotes.filter(quote => quote.variants.all(variant => takes_in(reading, variant)))
  if not covered.all(a => covered.all(b => a.price.shares_currency(b.price))) { return none }

  Extremes {
    cheapest: try covered.min_by(quote => quote.price.amount),
    dearest: try covered.max_by(quote => quote.price.amount),
  }
}

// Here unclear terms stand for both kinds, as in "One-time or subscription: $16 – $55".
fn takes_in(reading: Variant, variant: Variant) -> Bool {
  terms = if reading.terms is :unclear { variant.terms } else { reading.terms }
  Variant { ..reading, terms }.is_compatible(variant)
}
