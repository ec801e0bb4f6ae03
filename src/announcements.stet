// The marks and headings by which a panel of other products says what it is.
import unicode
import ./document { Document, Node, root }
import ./json_ld { is_json_ld }

const panel_marks: [Str] = [
  "related",
  "relatedproducts",
  "recommendations",
  "productrecommendations",
  "recommended products",
  "recommended items",
  "similar products",
  "complementary",
  "upsell",
  "upsells",
  "up sells",
  "crosssell",
  "cross sell",
  "cross sells",
  "also like",
  "also bought",
  "recently viewed",
  "cart drawer",
  "mini cart",
  "minicart",
]

pub fn is_marked_as_panel(node: Node) -> Bool {
  if node.name is "html" | "body" | "main" { return false }

  node.name is "product-recommendations" | "related-products" | "cart-drawer"
    or node.is_marked(panel_marks, splits_camel_case: true)
    or announces_panel(node.attribute("aria-label"))
    or node.attribute("itemprop").words().any(name => {
      name is "isRelatedTo" | "isSimilarTo" | "isAccessoryOrSparePartFor" | "isConsumableFor"
    })
}

const panel_headings: [Str] = [
  "related",
  "also like",
  "also love",
  "also enjoy",
  "also bought",
  "also viewed",
  "also purchased",
  "be interested in",
  "may like",
  "might like",
  "bought together",
  "recently viewed",
  "recommended for you",
  "recommended products",
  "recommended coffees",
  "more coffees",
  "other coffees",
  "featured coffees",
  "more products",
  "other products",
  "featured products",
  "more from",
]

// These may also head mere advice, such as what to eat with the coffee.
const advice_headings: [Str] = ["we recommend", "similar", "pairs well", "goes well"]

// These count only as a whole heading, and so not in "Brewing recommendations".
const whole_headings: [Str] = [
  "recommendations",
  "best sellers",
  "bestsellers",
  "you may enjoy",
  "you might enjoy",
]

pub fn announces_panel(text: Str) -> Bool {
  lower = text.lower_ascii()
  panel_headings.any(heading => lower.contains(heading))
    or may_be_advice(text)
    or whole_headings.has(lower.trim().trim_prefix("our "))
}

pub fn may_be_advice(text: Str) -> Bool {
  lower = text.lower_ascii()
  advice_headings.any(heading => lower.contains(heading))
}

// A heading such as "You may also like", or other wording that does its job.
pub data Announcement { at: Int, level: Int }

pub fn find_announcements(html: Document) -> List<Announcement> {
  claim every at, node in html.nodes {
    if node.heading_level() is some(level) and announces_panel(html.text_in(at)) {
      result.has(Announcement { at, level })
    }
  }

  var found = List<Announcement>()
  for at in 0..html.nodes.size {
    if announcement_level(html, at) is some(level) { found.push(Announcement { at, level }) }
  }

  found
}

// The plainest wordings announce a panel even if they aren't in a heading.
fn announcement_level(html: Document, at: Int) -> Int? {
  node = html.nodes[at]
  if node.heading_level() is none and not is_caption(node) {
    words = unicode.words(node.text)
    is_short = words.size <= 4
      or (words.size <= 7 and words[0] is "You" | "Customers" and not node.text.has('.'))
    if not (is_short and announces_panel(words.join(" "))) { return none }

    is_plain = words.any(word => word.equals_no_case_ascii("also"))
      or (words is [first, _]
        and first.equals_no_case_ascii("related")
        and html.nodes[node.parent].name is "p" | "div")
    return if is_plain and not is_json_ld(html.nodes[node.parent]) { 6 } else { none }
  }

  // Elements inside it may split a word, or be all that's between two.
  spaced = html.spaced_text_in(at).words().list().join(" ")
  if announces_panel(html.text_in(at)) or announces_panel(spaced) {
    node.heading_level() else 6
  } else {
    none
  }
}

// Such an element names the one that it's in, and nothing beyond that.
pub fn is_caption(node: Node) -> Bool { node.name is "legend" | "summary" | "caption" }

// Whether a node follows the announcement in its element, with no heading of its rank between.
pub fn Announcement.is_over(self, html: Document, at: Int) -> Bool {
  element = html.closest(@at, node => node.name is "section" | "aside")
    else html.closest(@at, node => node.end > html.nodes[@at].end)
    else root
  not html.is_erased(@at)
    and html.nodes[element].name is not "#document" | "html" | "body"
    and @at <= at < html.nodes[element].end
    and not html.children(element)
      .any(next => @at < next <= at and html.nodes[next].is_heading_of(@level))
}
