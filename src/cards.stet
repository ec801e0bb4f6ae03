// Erases other coffees' cards. Even in a panel that isn't recognized, a card has an offer and
// begins with a link to its product.
part of panels

// Each card is erased before the next is looked for, since an element may then begin with that one.
fn MainContent.erase_cards(edit self, slugs: [Text]) {
  claim @html.is_left_of(old @html)

  for link in @html.find_all(leaves_page) {
    if @card_named_by_link(link) is some(card) { @html.erase(card) }
  }

  var headings = @html.find_all(node => node.heading_level() is not none)
  for link in @html.find_all(node => leads_to_another_page(node, slugs)) {
    card = @card_named_by_heading(link, headings) else continue
    @html.erase(card)
    headings.retain(at => not @html.contains(card, at))
  }
}

fn MainContent.card_named_by_link(self, link: Int) -> Int? {
  if @holds_title(link) or not @is_another_coffee(@name_text(link)) { return none }
  if @price_count(link) > 0 { return link }

  // A link that has a size and its stock may still have its price after it, so it's tried last.
  elements = @elements_begun_by(link)
  visible = @first_with_visible_offer(elements[1..] + [link])

  // Several prices after a link such as "Size guide" are the page's own, unless it's in a heading.
  is_title = elements.any(at => @html.nodes[at].heading_level() is not none)
  if visible is some(card) and (is_title or not @has_several_prices(card)) { return card }

  @first_with_unseen_price(elements)
}

// The link may be just a picture, and then the card's heading says what it sells.
fn MainContent.card_named_by_heading(self, link: Int, headings: [Int]) -> Int? {
  if @holds_title(link) { return none }

  headed = @elements_begun_by(link).filter(at => not @html.those_in(at, headings).is_empty())
  smallest = try headed.first()
  heading = @html.those_in(smallest, headings)[0]
  level = @html.nodes[heading].heading_level() else panic("it's a heading")
  if not @heads_another_coffee(@name_text(heading)) { return none }

  // A heading of the same rank further on is another card's, and an offer may be under that.
  elements = headed.filter(element => @html.those_in(element, headings).all(at => {
    @html.contains(smallest, at)
      or (@html.nodes[at].heading_level() is some(other) and other > level)
  }))

  card = @first_with_visible_offer(elements) else @first_with_unseen_price(elements)
  if card is not none { return card }

  // A card that says only "Sold out" would otherwise be taken to describe a price near it.
  if describe(@html.spaced_text_in(smallest)).stock.is_stated() { smallest } else { none }
}

fn MainContent.first_with_visible_offer(self, elements: [Int]) -> Int? {
  elements.first_where(at => @has_visible_offer(at))
}

// Finds an element whose only price is unseen, and which yet has an offer that would pass for this
// coffee's: in microdata or JSON-LD, or as "Sold out" beside a struck-out price.
fn MainContent.first_with_unseen_price(self, elements: [Int]) -> Int? {
  elements.first_where(at => {
    said = describe(@html.spaced_text_in(at))
    if not said.has_price_or_sized_stock() or @has_visible_offer(at) { return false }

    inside = @html.nodes[at..@html.nodes[at].end]
    (said.stock.is_stated() and inside.any(is_struck_out))
      or inside.any(node => is_offer(node) or is_json_ld(node))
  })
}

fn MainContent.has_visible_offer(self, element: Int) -> Bool {
  describe(@offer_text(element)).has_price_or_sized_stock()
}

fn MainContent.price_count(self, at: Int) -> Int { prices_in(@offer_text(at)).size }

// A rate such as "$60 / 1 kg" after a card's price isn't a second one, and a range counts as one.
fn MainContent.has_several_prices(self, card: Int) -> Bool {
  if @price_count(card) <= 1 { return false }

  lines = visible_lines(@html, card)
  rates = find_rates(@html, lines)
  texts = as_unit_prices(lines, rates).map(line => line.text)
  if texts.filter(text => not describe(text).prices.is_empty()) is [only]
      and range_in(only) is not none {
    return false
  }

  lines.is_empty() or prices_in(texts.join(" ")).size > 1
}

fn leads_to_another_page(node: Node, slugs: [Text]) -> Bool {
  if not leaves_page(node) { return false }

  address = node.attribute("href")
  name = slug(address)
  is_picture =
    name.cut_last('.').1 is some("jpg" | "jpeg" | "png" | "gif" | "webp" | "avif" | "svg")
  not (is_picture or address.starts_with("javascript:") or slugs.has(name))
}

fn leaves_page(node: Node) -> Bool {
  node.name == "a" and node.attribute("href").get(0) is some(first) and first is not '#' | '?'
}
