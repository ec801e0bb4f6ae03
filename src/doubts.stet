// Finds the prices and ranges that may be another product's or the subscribers', though their own
// wording doesn't say so.
import ./description { Description }
import ./document { Document, root }
import ./listing { Listing, NamedCard, have_same_values }
import ./offer { Range }
import ./visible { RangeLine }

// Beside a plain "250g $18", the line "Peru 250g $7" is hardly a second price for the same bag.
// Nor is the price in a card that's headed "Peru".
pub fn may_be_another_product(listing: Listing, listings: [Listing]) -> Bool {
  said = listing.description
  if said.is_label() and listing.card is none { return false }

  identified = listings.filter(other => not other.description.is_anonymous())
  identified.any(other => {
    // Whatever its heading, the page's first card outranks the rest, and any card a later line.
    is_plain = other.card is none
      or (other.card?.at == identified[0].card?.at and other.card?.at != listing.card?.at)
      or (other.at < listing.at and not said.is_label())
    is_plain
      and other.description.is_label()
      and says_otherwise(other.description, said)
      and other.description.variant().is_compatible(said.variant())
  })
}

fn says_otherwise(plain: Description, doubtful: Description) -> Bool {
  if doubtful.prices.is_empty() {
    return doubtful.stock is :unstated or doubtful.stock.presumed() != plain.stock.presumed()
  }

  not plain.prices.is_empty() and plain.prices != doubtful.prices
}

// This has to come before `doubt_discounts`, which would take such a card for a discount.
pub fn mark_rival_cards(edit listings: List<Listing>) {
  claim have_same_values(listings, old listings)

  for at in 0..listings.size {
    card = listings[at].card else continue
    is_rival = may_be_another_product(listings[at], listings)
    listings[at].card = NamedCard { ..card, is_rival }
  }
}

pub fn sells_subscriptions(html: Document, shown: [Listing]) -> Bool {
  html.text_in(root).lower_ascii().contains("subscri")
    or shown.any(listing => listing.description.all_terms().any(terms => terms != :one_time))
}

// If a source gives a variant a second, lower price without saying why, it may be the subscribers'.
pub fn doubt_discounts(edit listings: List<Listing>) {
  claim have_same_values(listings, old listings)

  for at in 0..listings.size {
    listing = listings[at]
    if listing.is_rival() or not listing.description.terms.is_empty() { continue }

    // A rival card that comes first may yet turn out to have the one-time price.
    is_doubtful = listings.any(other => {
      undercuts(listing.description, other.description)
        and not (other.is_rival() and other.at > listing.at)
    })

    if is_doubtful { listings[at].description.terms = [:unclear] }
  }
}

fn undercuts(a: Description, b: Description) -> Bool {
  are_identified =
    not (a.bags.is_empty() or b.bags.is_empty()) or a.codes.any(code => b.codes.has(code))
  a.prices.any(low => b.prices.any(high => low.amount < high.amount))
    and are_identified
    and a.grinds == b.grinds
    and a.variant().is_compatible(b.variant())
}

// A second range that's lower at both ends may likewise be the subscribers'.
pub fn doubt_lower_ranges(edit lines: List<RangeLine>) {
  claim have_same_ends(lines, old lines)

  plain = lines.map(line => line.range).filter(range => not range.may_be_another_products)
  for edit line in lines {
    is_doubtful = line.as_price.terms.is_empty() and plain.any(other => is_below(line.range, other))
    if is_doubtful { line.range.variant.terms = :unclear }
  }
}

fn is_below(range: Range, other: Range) -> Bool {
  range.variant == other.variant
    and range.ends.low.amount < other.ends.low.amount
    and range.ends.high.amount < other.ends.high.amount
}

pub spec fn have_same_ends(lines: [RangeLine], others: [RangeLine]) -> Bool {
  lines.size == others.size and every index, line in lines {
    line.at == others[index].at and line.range.ends == others[index].range.ends
  }
}
