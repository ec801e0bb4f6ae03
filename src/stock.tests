import ./description { describe }

test "stock is known only if all the wording agrees on it" {
  expect describe("250g $18").stock == :unstated
  expect describe("Sold out, out of stock").stock == :known(:out_of_stock)
  expect describe("Sold out, in stock, sold out, pre-order").stock
    == :unclear([:out_of_stock, :in_stock, :preorder])
}

test "a 'Sold out' that may be the subscription's stays unclear, whatever else is said" {
  var said = describe("1kg $55 or subscribe (sold out)")
  said.add(describe(each("", "In stock", "Sold out")))
  expect said.stock == :unclear([:in_stock, :out_of_stock])
}
