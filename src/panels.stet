// Erases the parts of a page that sell other products. Both the visible offers and the microdata
// are read from what's left, so neither reader can reach a panel, even by itemref.
import ./description { describe, describe_title }
import ./document { Document, Node, root }
import ./microdata { Microdata, is_product }
import ./page { slug }
import ./vocabulary { is_number }

// Only `without_panels` makes one.
pub type MainContent {
  pub readonly html: Document,
  pub readonly title: Int?,  // The heading that names the coffee.
  pub readonly name: List<Text>,
}

// A link that ends in one of `slugs` leads back to this page.
pub fn without_panels(take html: Document, slugs: [Text] = []) -> MainContent {
  for at in 0..html.nodes.size {
    if is_marked_as_panel(html.nodes[at]) { html.erase(at) }
  }

  title = find_title(html)
  name = describe_title(read_title(html, title)).name
  var content = MainContent { html, title, name }
  content.erase_announced_sections()
  content.erase_other_products()
  content.erase_linked_cards()
  content.erase_headed_cards(slugs)
  content
}

pub fn MainContent.title_text(self) -> Text { read_title(@html, @title) }

pub fn MainContent.holds_title(self, at: Int) -> Bool {
  @title is some(title) and @html.contains(at, title)
}

const panel_marks: [Str] = [
  "related",
  "relatedproducts",
  "recommendations",
  "recommended products",
  "similar products",
  "complementary",
  "upsell",
  "upsells",
  "up sells",
  "crosssell",
  "cross sell",
  "cross sells",
  "also like",
  "also bought",
  "recently viewed",
  "cart drawer",
  "mini cart",
  "minicart",
]

const panel_headings: [Str] = [
  "related",
  "also like",
  "also love",
  "also enjoy",
  "also bought",
  "also viewed",
  "may like",
  "might like",
  "bought together",
  "recently viewed",
  "recommended for you",
  "recommended products",
  "recommended coffees",
  "we recommend",
  "similar",
  "more coffees",
  "other coffees",
  "more from",
  "pairs well",
  "goes well",
]

fn announces_panel(text: Str) -> Bool {
  lower = text.lower_ascii()
  panel_headings.any(heading => lower.contains(heading))
}

fn is_marked_as_panel(node: Node) -> Bool {
  if node.name is "html" | "body" | "main" { return false }

  node.name is "product-recommendations" | "related-products" | "cart-drawer"
    or node.is_marked(panel_marks)
    or announces_panel(node.attribute("aria-label"))
    or node.attribute("itemprop").words().any(name => {
      name is "isRelatedTo" | "isSimilarTo" | "isAccessoryOrSparePartFor" | "isConsumableFor"
    })
}

// Some sites also make their logo an h1.
fn find_title(html: Document) -> Int? {
  headings = html.find_all(node => node.name == "h1")
  headings.first_where(at => {
    html.closest(at, node => node.name is "main" | "article" or is_product(node)) is not none
  })
    else headings.first_where(at => html.closest(at, node => node.name is "header" | "nav") is none)
    else headings.first()
}

fn read_title(html: Document, title: Int?) -> Text {
  if title is some(at) { return html.text_in(at) }

  product = html.nodes.find_where(is_product) else return ""
  Microdata(html).text(product, "name")
}

// Returns a node and then each ancestor whose text it begins, short of one that holds the title.
fn MainContent.elements_begun_by(self, start: Int) -> List<Int> {
  var begun: List<Int> = [start], at = start
  loop {
    parent = @html.nodes[at].parent
    follows_text =
      @html.nodes[parent..at].find_last_where(node => not node.text.is_blank()) is not none
    if parent == root or follows_text or @holds_title(parent) { return begun }

    begun.push(parent)
    at = parent
  }
}

fn MainContent.price_count(self, at: Int) -> Int { describe(@html.spaced_text_in(at)).prices.size }

// Whether an element has a price, or else a size and its stock.
fn MainContent.has_offer(self, at: Int) -> Bool {
  said = describe(@html.spaced_text_in(at))
  not said.prices.is_empty() or not (said.bags.is_empty() or said.availabilities.is_empty())
}

// A heading such as "You may also like" may begin its panel's element, or just come before it.
fn MainContent.erase_announced_sections(edit self) {
  for heading in 0..@html.nodes.size {
    level = announcement_level(@html.nodes[heading]) else continue
    if heading == @title or not announces_panel(@html.text_in(heading)) { continue }

    start = @elements_begun_by(heading).last() else panic("the heading itself is listed")
    end = if @price_count(start) > 0 { @html.nodes[start].end } else { @section_end(start, level) }
    for at in @html.children(@html.nodes[start].parent) {
      if start <= at < end { @html.erase(at) }
    }
  }
}

// The plainest wordings announce a panel even if they aren't in a heading.
fn announcement_level(node: Node) -> Int? {
  words = node.text.words().list()
  is_plain = words.size <= 4
    and announces_panel(node.text)
    and words.any(word => word.equals_no_case_ascii("also"))
  if is_plain { 6 } else { node.heading_level() }
}

fn MainContent.section_end(self, start: Int, level: Int) -> Int {
  parent = @html.nodes[start].parent
  siblings = @html.children(parent).filter(at => at > start)
  siblings.first_where(at => {
    @holds_title(at) or (@html.nodes[at].heading_level() is some(next) and next <= level)
  }) else @html.nodes[parent].end
}

fn MainContent.erase_other_products(edit self) {
  products = @html.find_all(node => {
    is_product(node)
      and node.attribute("itemprop") is not "hasVariant" | "isVariantOf" | "itemOffered"
  })

  items = Microdata(@html)
  others = products.filter(at => {
    // A page's only product may be a block of meta tags, under a longer name than the heading's.
    is_hidden_block = products.size == 1 and @html.text_in(at).is_empty()
    name = items.text(at, "name")
    not (@holds_title(at) or is_hidden_block) and (name.is_empty() or @is_another_coffee(name))
  })

  for at in others { @html.erase(at) }
}

fn MainContent.is_another_coffee(self, title: Str) -> Bool {
  name = describe_title(title).name
  not name.is_empty() and name != @name
}

// Even in a panel that isn't recognized, a card has an offer and begins with a link to its product.
fn MainContent.erase_linked_cards(edit self) {
  for link in @html.find_all(leaves_page) {
    if @holds_title(link) or not @is_another_coffee(@html.spaced_text_in(link)) { continue }

    begun = @elements_begun_by(link)

    // A link that has a size and its stock may still have its price after it.
    card = begun.first_where(at => if at == link { @price_count(at) > 0 } else { @has_offer(at) })
      else begun.first_where(at => @has_offer(at))
      else continue
    is_card_title = begun.any(at => @html.nodes[at].heading_level() is not none)
    if is_card_title or card == link or @price_count(card) <= 1 { @html.erase(card) }
  }
}

// The link may be just a picture, and then the card's heading says what it sells.
fn MainContent.erase_headed_cards(edit self, slugs: [Text]) {
  var headings = @html.find_all(node => node.heading_level() is not none)
  for link in @html.find_all(node => leads_to_another_page(node, slugs)) {
    if @holds_title(link) { continue }

    headed = @elements_begun_by(link).filter(at => not @html.those_in(at, headings).is_empty())
    smallest = headed.first() else continue
    heading = @html.those_in(smallest, headings)[0]
    level = @html.nodes[heading].heading_level() else panic("it's a heading")
    if not @heads_another_coffee(@html.spaced_text_in(heading)) { continue }

    // A heading of the same rank further on is another card's, and an offer may be under that.
    candidates = headed.filter(element => @html.those_in(element, headings).all(at => {
      @html.contains(smallest, at)
        or (@html.nodes[at].heading_level() is some(other) and other > level)
    }))

    // A card that says only "Sold out" would otherwise be taken to describe a price near it.
    has_stock = not describe(@html.spaced_text_in(smallest)).availabilities.is_empty()
    if candidates.first_where(at => @has_offer(at)) is some(card) {
      @html.erase(card)
    } else if has_stock {
      @html.erase(smallest)
    }

    headings.retain(at => @html.nodes[at].heading_level() is not none)
  }
}

// Unlike a title, a heading may be just a size, a grind or terms, with or without this coffee's
// name.
pub fn MainContent.heads_another_coffee(self, heading: Str) -> Bool {
  words = describe(heading).name
  if words.first_items(@name.size) == @name[..] and not @name.is_empty() {
    return not describe(words[@name.size..].join(" ")).name.all(word => is_shop_word(word))
  }

  not words.all(word => is_shop_word(word) or is_number(word))
}

fn is_shop_word(word: Str) -> Bool {
  word is "sizes" | "grinds" | "options" | "plans" | "pricing" | "order" | "available" | "our"
    | "pick" | "small" | "large" | "details" | "tasting" | "notes" | "stock" | "levels" | "status"
    | "current"
}

fn leads_to_another_page(node: Node, slugs: [Text]) -> Bool {
  if not leaves_page(node) { return false }

  address = node.attribute("href")
  name = slug(address)
  is_picture =
    name.cut_last('.').1 is some("jpg" | "jpeg" | "png" | "gif" | "webp" | "avif" | "svg")
  not (is_picture or address.starts_with("javascript:") or slugs.has(name))
}

fn leaves_page(node: Node) -> Bool {
  node.name == "a" and node.attribute("href").get(0) is some(first) and first is not '#' | '?'
}
