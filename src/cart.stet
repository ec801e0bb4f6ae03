// Tells whether a page is still selling, by its cart button.
import ./document { Document, Node }
import ./visibility { is_hidden }
import ./vocabulary { terms_in }

// Whether a shopper can see an "Add to cart" button that isn't disabled.
pub fn can_add_to_cart(html: Document) -> Bool {
  html.find_all(is_button).any(at => {
    button = html.nodes[at]
    label = if button.name == "input" { button.attribute("value") } else { html.spaced_text_in(at) }
    terms_in(label).any(term => term is :filler("add to cart"))
      and html.closest(at, node => is_hidden(node) or is_disabled_control(node)) is none
  })
}

fn is_button(node: Node) -> Bool {
  node.name == "button" or (node.name == "input" and node.attribute("type") is "submit" | "button")
}

fn is_disabled_control(node: Node) -> Bool {
  (is_button(node) or node.name == "fieldset")
    and (node.attributes.has("disabled") or node.attribute("aria-disabled") == "true")
}
