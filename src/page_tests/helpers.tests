// Helpers for the tests that read one page, whose coffee is Kenya.
import ../markup { Position }
import ../offer { Offer, Range }
import ../page { Page }
import ../samples { product, script }

pub const no_size = "this price has no code, and no one bag size"
pub const rival = "this price may be another product's"
pub const stray = "this offer has no code, and no one bag size"
pub const unclear = "this price may or may not be for a subscription"

// Locations are left out, so that two pages are equal if all that's read from them is.
pub fn read_page(html: Str) -> Page {
  var found = page.read("kenya.html", html)
  nowhere = Position { line: 0, column: 0 }
  for edit offer in found.offers { offer.location.position = nowhere }
  for edit shown in found.ranges { shown.location.position = nowhere }
  for edit problem in found.problems { problem.location.position = nowhere }
  found
}

// Returns a page's offers, its problems and its ranges.
pub fn findings(html: Str) -> List<Text> {
  found = read_page(html)
  found.offers.map(write_offer)
    + found.problems.map(problem => problem.message)
    + found.ranges.map(shown => write_range(shown.range))
}

fn write_offer(offer: Offer) -> Text {
  var text = if offer.source == :page { "" } else { "{offer.source.label} " }
  text.add("{offer.variant}:")
  if offer.price is some(price) { text.add(" {price}") }
  if offer.availability is some(stock) { text.add(" {stock.label}") }
  for code in offer.codes { text.add(" {code}") }
  text
}

fn write_range(range: Range) -> Text {
  var text = "{range.variant}: {range.ends.low} to {range.ends.high}"
  if range.is_size_sure { text.add(", surely that size") }
  if range.may_be_another_products { text.add(", maybe another product's") }
  text
}

pub fn on_page(body: Str) -> List<Text> { findings("<main><h1>Kenya</h1>{body}</main>") }

pub fn kenya_script(offers: Str) -> Text { script(product("Kenya", ["'offers': [{offers}]"])) }
