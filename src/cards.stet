// Erases other coffees' cards. Even in a panel that isn't recognized, a card has an offer and
// begins with a link to its product.
part of panels

// Even in a panel that isn't recognized, a card has an offer and begins with a link to its product.
fn MainContent.erase_linked_cards(edit self) {
  claim @html.is_left_of(old @html)

  for link in @html.find_all(leaves_page) {
    if @holds_title(link) or not @is_another_coffee(@name_text(link)) { continue }

    begun = @elements_begun_by(link)

    // A link that has a size and its stock may still have its price after it.
    card = begun.first_where(at => if at == link { @price_count(at) > 0 } else { @shows_offer(at) })
      else begun.first_where(at => @shows_offer(at))
    is_card_title = begun.any(at => @html.nodes[at].heading_level() is not none)
    if card is some(found) and (is_card_title or found == link or not @has_several_prices(found)) {
      @html.erase(found)
    } else if begun.first_where(at => @hides_offer(at)) is some(found) {
      @html.erase(found)
    }
  }
}

fn MainContent.price_count(self, at: Int) -> Int { prices_in(@offer_text(at)).size }

// A rate such as "$60 / 1 kg" after a card's price isn't a second one, and a range counts as one.
fn MainContent.has_several_prices(self, card: Int) -> Bool {
  if @price_count(card) <= 1 { return false }

  lines = visible_lines(@html, card)
  rates = find_rates(@html, lines)
  texts = as_unit_prices(lines, rates).map(line => line.text)
  if texts.filter(text => not describe(text).prices.is_empty()) is [only]
      and range_in(only) is not none {
    return false
  }

  lines.is_empty() or prices_in(texts.join(" ")).size > 1
}

// The link may be just a picture, and then the card's heading says what it sells.
fn MainContent.erase_headed_cards(edit self, slugs: [Text]) {
  claim @html.is_left_of(old @html)

  var headings = @html.find_all(node => node.heading_level() is not none)
  for link in @html.find_all(node => leads_to_another_page(node, slugs)) {
    if @holds_title(link) { continue }

    headed = @elements_begun_by(link).filter(at => not @html.those_in(at, headings).is_empty())
    smallest = headed.first() else continue
    heading = @html.those_in(smallest, headings)[0]
    level = @html.nodes[heading].heading_level() else panic("it's a heading")
    if not @heads_another_coffee(@name_text(heading)) { continue }

    // A heading of the same rank further on is another card's, and an offer may be under that.
    candidates = headed.filter(element => @html.those_in(element, headings).all(at => {
      @html.contains(smallest, at)
        or (@html.nodes[at].heading_level() is some(other) and other > level)
    }))

    // A card that says only "Sold out" would otherwise be taken to describe a price near it.
    has_stock = describe(@html.spaced_text_in(smallest)).stock.is_stated()
    card = candidates.first_where(at => @shows_offer(at))
      else candidates.first_where(at => @hides_offer(at))
    if card is some(found) { @html.erase(found) } else if has_stock { @html.erase(smallest) }

    headings.retain(at => @html.nodes[at].heading_level() is not none)
  }
}

fn leads_to_another_page(node: Node, slugs: [Text]) -> Bool {
  if not leaves_page(node) { return false }

  address = node.attribute("href")
  name = slug(address)
  is_picture =
    name.cut_last('.').1 is some("jpg" | "jpeg" | "png" | "gif" | "webp" | "avif" | "svg")
  not (is_picture or address.starts_with("javascript:") or slugs.has(name))
}

fn leaves_page(node: Node) -> Bool {
  node.name == "a" and node.attribute("href").get(0) is some(first) and first is not '#' | '?'
}
