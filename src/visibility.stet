// Which elements a shopper can't see, or sees struck out, as far as their markup shows.
import ./document { Node }

pub fn is_unseen(node: Node) -> Bool { is_hidden(node) or is_struck_out(node) }

pub fn is_hidden(node: Node) -> Bool {
  classes = node.attribute("class")
  node.name is "head" | "title" | "script" | "style" | "template" | "noscript" | "svg"
    or node.attributes.has("hidden")
    or (node.name == "dialog" and not node.attributes.has("open"))
    or classes.words().any(name => name is "hide" | "d-none")
    or (classes.words().has("hidden") and not classes.words().any(shows_on_wide_screens))
    or (node.name == "span"
      and node.is_marked(["visually hidden", "sr only", "screen reader text"]))
    or has_style(node, "display:none")
    or has_style(node, "visibility:hidden")
}

fn shows_on_wide_screens(class: Str) -> Bool {
  (screen, display) = class.cut(':')
  screen is "sm" | "md" | "lg" | "xl"
    and display is some("block" | "flex" | "grid" | "inline" | "inline-block")
}

pub fn is_struck_out(node: Node) -> Bool {
  node.name is "del" | "s" | "strike"
    or has_style(node, "line-through")
    or node.is_marked(["line through", "compare at", "old price", "was price"])
}

fn has_style(node: Node, style: Str) -> Bool {
  node.attribute("style").lower_ascii().replace(" ", "").contains(style)
}
