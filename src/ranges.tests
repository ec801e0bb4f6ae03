import ./description { describe, range_in }
import ./samples { offer_from }

// Each item's id is its place in the feed.
fn quotes_of(wordings: [Str]) -> List<Quote> {
  List.filled_by(wordings.size, at => {
    offer = offer_from(:feed, wordings[at])
    price = offer.price else panic("each has a price")
    Quote { id: "{at}", location: offer.location, price, file: "", variants: [offer.variant] }
  })
}

fn range_of(text: Str) -> Range {
  Range { ends: range_in(text) else panic("that's a range"), variant: describe(text).variant() }
}

// Returns the ids of the cheapest and the dearest item.
fn partners(range: Range, wordings: [Str]) -> Text {
  found = compare(range, quotes_of(wordings)) else return "listed"
  "{found.cheapest.id} {found.dearest.id}"
}

test "of equal prices, the first in the feed is taken" {
  feed = ["500g $30", "1kg $55 sold out", "250g $18", "1kg filter $55", "250g filter $18"]
  expect partners(range_of(each("$18 - $55", "$1 - $2", "£18 - £55")), feed) == "2 1"
  expect partners(range_of("$18 - $55"), ["250g $18"]) == "0 0"
}

test "a range isn't compared with no items, or with items in two currencies" {
  range = range_of("$18 - $55")
  expect partners(range, []) == "listed"
  expect partners(range, ["250g $18", "500g 30 CAD", "1kg 55 USD"]) == "listed"
  expect partners(range, ["250g $18", "1kg 55 USD"]) == "0 1"
}

const both_kinds: [Str] = ["250g $18", "1kg $55", "250g monthly $16", "1kg weekly $50"]

test "a range is compared only with items of its own terms" {
  expect partners(range_of(each("$18 - $55", "$16 - $55", "$16 - $50")), both_kinds) == "0 1"
  expect partners(range_of("Subscription " + each("$16 - $50", "$18 - $55")), both_kinds) == "2 3"
  expect partners(range_of("$16 - $50"), both_kinds[2..]) == "listed"
}

test "a range whose terms are in doubt passes or is listed" {
  (ends, expected) =
    each(("$18 - $55", "0 1"), ("$16 - $50", "2 3"), ("$16 - $55", "2 1"), ("$17 - $55", "listed"))
  expect partners(range_of("Once or subscribe: {ends}"), both_kinds) == expected
}

const two_grinds: [Str] = ["250g beans $18", "250g filter $20", "1kg beans $55", "1kg filter $57"]

test "a range for one size is compared with another only if its size is in doubt, and it agrees" {
  expect partners(range_of(each("250g $18 - $20", "250g $18 - $56")), two_grinds) == "0 1"
  whole = range_of("250g $18 - $57")
  expect partners(whole, two_grinds) == "0 3"
  expect partners(Range { ..whole, is_size_sure: true }, two_grinds) == "0 1"
  expect partners(range_of("500g $30 - $32"), two_grinds) == "listed"
}

test "a range for one grind or interval may be right for that, or for them all" {
  expect partners(range_of(each("Filter $20 - $57", "Filter $19 - $57")), two_grinds) == "1 3"
  expect partners(range_of("Filter $18 - $57"), two_grinds) == "0 3"
  expect partners(range_of("Monthly $16 - $50"), both_kinds) == "2 3"
}

test "a range that may be another product's passes or is listed" {
  (ends, expected) = each(("$18 - $55", "0 1"), ("$15 - $40", "listed"))
  range = Range { ..range_of(ends), may_be_another_products: true }
  expect partners(range, both_kinds) == expected
}
