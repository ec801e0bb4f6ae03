// Lets a page's sources identify one another's offers. Microdata and JSON-LD often mark up just a
// price, and leave the size and terms to the visible wording. No source takes another's price or
// stock, which are what's being compared.
import ./address { is_link_code }
import ./description { Description, describe }
import ./document { Document, root }
import ./listing { Listing, have_same_values }
import ./panels { MainContent }

pub fn pair_sources(
  content: MainContent,
  edit shown: List<Listing>,
  edit microdata: List<Listing>,
  edit json_ld: List<Listing>,
) {
  claim have_same_values(shown, old shown)
  claim have_same_values(microdata, old microdata)
  claim have_same_values(json_ld, old json_ld)

  complete_pairs(content, edit shown, edit microdata)
  if json_ld.size == 1 and lone_offer(shown) is some(at) {
    complete_lone_pair(edit shown[at].description, edit json_ld[0].description)
    complete_pairs(content, edit shown, edit microdata)  // This passes on what the page learned.
  }
}

// If an element has one visible offer and one in microdata, they're for the same variant.
fn complete_pairs(content: MainContent, edit shown: List<Listing>, edit microdata: List<Listing>) {
  claim have_same_values(shown, old shown) and have_same_values(microdata, old microdata)

  html = content.html
  shown_at = shown.map(listing => listing.at)
  priced_at =
    shown.filter(listing => not listing.description.prices.is_empty()).map(listing => listing.at)
  microdata_at = microdata.map(listing => listing.at)
  for edit listing in microdata {
    // A sold-out size on a menu doesn't come between a price and its microdata.
    nearest = element_around(html, listing.at, shown_at)
    is_unpriced = html.those_in(nearest, priced_at).is_empty()
      and html.those_in(nearest, shown_at).size == 1
      and not describe(html.spaced_text_in(nearest)).lists_sizes()
    partners = if is_unpriced { shown_at[..] } else { priced_at[..] }
    around = element_around(html, listing.at, partners)
    [at] = html.those_in(around, partners) else continue
    if html.those_in(around, microdata_at).size > 1 { continue }

    edit partner = shown.first_where(other => other.at == at) else panic("it came from that list")
    complete_pair(edit partner.description, edit listing.description, content.holds_title(around))
  }
}

// Returns the smallest node around `start` that has one of `others` in it, or else the root.
fn element_around(html: Document, start: Int, others: [Int]) -> Int {
  var around = start
  while around != root and html.those_in(around, others).is_empty() {
    around = html.nodes[around].parent
  }

  around
}

fn complete_pair(edit shown: Description, edit embedded: Description, is_whole_page: Bool) {
  if embedded.terms.is_empty() {
    // A page that shows just a subscription may still have its one-time price in its microdata.
    are_same_price = shown.prices.any(a => embedded.prices.any(b => a.agrees_with(b)))
    is_doubtful = is_whole_page and not are_same_price and shown.variant().terms != :one_time
    embedded.terms = if is_doubtful { [:unclear] } else { shown.terms }
  }

  embedded.inherit(Description { bags: shown.bags, grinds: shown.grinds })
  if shown.bags.is_empty() {
    shown.inherit(Description { bags: embedded.bags, codes: embedded.codes })
  }
}

// As with microdata, a sold-out size on a menu doesn't count beside a price.
fn lone_offer(shown: [Listing]) -> Int? {
  if shown is [only] and only.origin is not :beside_range(_) { return 0 }
  if shown.count(listing => not listing.description.prices.is_empty()) > 1 { return none }

  shown.find_where(listing => not listing.description.prices.is_empty())
}

fn complete_lone_pair(edit shown: Description, edit json_ld: Description) {
  complete_pair(edit shown, edit json_ld, is_whole_page: true)

  // With no size between them, it takes a code to hold them together.
  if json_ld.bags.is_empty() and json_ld.codes.all(code => is_link_code(code)) {
    json_ld.add(Description { codes: shown.codes })
  }
}
