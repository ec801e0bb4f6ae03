// Reads a card without its struck-out and unseen amounts, which don't change whose it is. Unseen
// words still count, since a picture's link may name its coffee just for screen readers.
part of panels

// Returns an element's text for finding its offers.
fn MainContent.offer_text(self, element: Int) -> Text { @text_without(element, has_digit) }

// Returns an element's text for finding a coffee's name, which may share a part with an amount.
fn MainContent.name_text(self, element: Int) -> Text { @text_without(element, is_just_amount) }

fn has_digit(text: Str) -> Bool { text.bytes.any(byte => byte.is_digit()) }
fn is_just_amount(text: Str) -> Bool { has_digit(text) and describe(text).is_label() }

// The element itself may be unseen, as a carousel's later cards are.
fn MainContent.text_without(self, element: Int, is_amount: fn(Str) -> Bool) -> Text {
  // This saves time on deep pages.
  whole = @html.spaced_text_in(element)
  if not has_digit(whole) { return whole }

  var text = "", at = element + 1
  while at < @html.nodes[element].end {
    node = @html.nodes[at]
    part = if is_unseen(node) { @html.spaced_text_in(at) } else { "" }
    if is_amount(part) {
      // A mark keeps a "Was" before it from the next price, but mustn't part that from its sign.
      if not part.words().all(word => is_number(word)) { text.add(" |") }
      at = node.end
    } else {
      text.add(" {node.text}")
      at += 1
    }
  }

  text
}

// Whether an element has more than unseen amounts before it in its parent.
fn MainContent.follows_wording(self, element: Int) -> Bool {
  parent = @html.nodes[element].parent
  var end = element
  while @html.nodes[parent..end].find_last_where(node => @is_wording(node)) is some(offset) {
    end = @html.closest(parent + offset, node => is_unseen(node) or node.parent == parent)
      else panic("one of the parent's children has it")
    if not (is_unseen(@html.nodes[end]) and is_just_amount(@html.spaced_text_in(end))) {
      return true
    }
  }

  false
}
