// Returns every value of a property of the first product.
fn values(source: Str, name: Str) -> List<Text> {
  html = Document.from_html(source)
  items = Microdata(html)
  product = html.nodes.find_where(is_product) else panic("the sample has a product")
  items.property(product, name).map(element => items.value(element))
}

const nested = """
  <div id=top itemscope itemtype="https://schema.org/Product" itemref="far near top nowhere">
    <div itemprop=brand itemscope><b itemprop=name>Hilltop</b></div>
    <h1 id=near itemprop="name alternateName"> Kenya <i>AA</i></h1>
    <meta itemprop=sku content=A><data itemprop=sku value=B>b</data><b itemprop=sku content=C>c</b>
  </div>
  <p id=far><link itemprop=url href=/kenya></p> <link itemprop=url href=/other>
  """

test "a nested item keeps its properties to itself" {
  expect values(nested, "name") == ["Kenya AA"]
}

test "a value comes from the right attribute" { expect values(nested, "sku") == ["A", "B", "C"] }
test "itemref adds properties from elsewhere" { expect values(nested, "url") == ["/kenya"] }
