// Erases the Products in microdata that aren't the page's coffee.
part of panels

fn MainContent.erase_other_products(edit self) {
  claim @html.is_left_of(old @html)

  products = @html.find_all(node => {
    is_product(node)
      and node.attribute("itemprop") is not "hasVariant" | "isVariantOf" | "itemOffered"
  })

  items = Microdata(@html)
  others = products.filter(at => {
    // A page's only product may be a block of meta tags, under a longer name than the heading's.
    is_hidden_block = products.size == 1 and @html.text_in(at).is_empty()
    name = items.text(at, "name")
    not (@holds_title(at) or is_hidden_block) and (name.is_empty() or @is_another_coffee(name))
  })

  offers_of_others = @html.find_all(is_product)
    .filter(at => @is_another_coffee(items.text(at, "name")))
    .filter_map(at => offer_around(@html, at))
    .filter(at => not @holds_title(at))
  lookalikes = others.filter(at => {
    @is_named_like(items.text(at, "name"))
      and ["offers", "hasVariant"].any(name => not items.property(at, name).is_empty())
  })

  @lookalikes = lookalikes
  for at in others + offers_of_others { @html.erase(at) }
}

// Whether either name has all the words of the other.
fn MainContent.is_named_like(self, title: Str) -> Bool {
  name = describe_title(title).name
  name.all(word => @name.has(word)) or @name.all(word => name.has(word))
}
