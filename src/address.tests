test "two addresses share a code just if they have the same last part and variant" {
  code = link_code("https://shop.example/products/kenya?utm_source=feed&variant=41")
  expect code is not none
    and link_code("/collections/all/Kenya/?variant=41&currency=USD#offer") == code
  for address in ["/kenya?variant=4", "/kenya?variant=411", "/peru?variant=41"] {
    expect link_code(address) != code
  }

  for address in [
    "", "/kenya", "/kenya?variant=", "/kenya?invariant=41", "/kenya#?variant=41", "?variant=41",
  ] {
    expect link_code(address) is none
  }
}

test "two products' addresses may differ only in their query" {
  expect slug("https://shop.example/product?id=1") != slug("https://shop.example/product?id=2")
}

test "each style of address tells two products apart, but not two links to one" {
  style = "https://shop.example" + each(
    "/products/_",
    "/_.html",
    "/_/index.html",
    "/_/p",
    "/_/250g",
    "/?product=_",
    "/en/product?id=_",
    "/shop/?p=_",
    "/view.php?id=_",
    "/view.asp?id=_",
  )
  (ours, theirs) = (style.replace("_", "kenya"), style.replace("_", "peru"))
  expect slug(ours) != slug(theirs)
  joint = if ours.has('?') { "&" } else { "?" }
  expect slug("{ours}{joint}variant=2&utm_source=feed#buy") == slug(ours)
}

test "a part of an address that's more than a size names the product" {
  name = each("espresso-250g", "coffee-1kg", "250g-subscription")
  expect slug("/products/{name}") == name
}
