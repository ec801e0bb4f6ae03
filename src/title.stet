// Finds the heading that names a page's coffee.
import ./announcements { Announcement }
import ./document { Document }
import ./microdata { Microdata, is_product }
import ./schema { Items }

// Some sites also make their logo an h1, or the name on each card in a panel.
pub fn find_title(html: Document, announcements: [Announcement]) -> Int? {
  claim if result is some(at) { html.nodes.get(at) is some(node) and node.name == "h1" }

  all = html.find_all(node => node.name == "h1")
  outside = all.filter(at => not announcements.any(each => each.is_over(html, at)))
  headings = if outside.all(at => is_in_masthead(html, at)) { all } else { outside }
  headings.first_where(at => {
    html.closest(at, node => node.name is "main" | "article" or is_product(node)) is not none
  })
    else headings.first_where(at => not is_in_masthead(html, at))
    else headings.first()
}

fn is_in_masthead(html: Document, at: Int) -> Bool {
  html.closest(at, node => node.name is "header" | "nav") is not none
}

pub fn read_title(html: Document, title: Int?) -> Text {
  if title is some(at) { return html.text_in(at) }

  product = html.nodes.find_where(is_product) else return ""
  Microdata(html).text(product, "name")
}
