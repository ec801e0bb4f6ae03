fn price(amount: Amount, currency: Str) -> Price { Price { amount, currency } }

test "prices agree if the amounts are equal and the currencies may be" {
  expect price(18, "USD").agrees_with(price(18, each("USD", "$", "")))
  expect not price(18, "USD").agrees_with(price(18.01, "USD"))
  expect not price(18, "USD").agrees_with(price(18, "CAD"))
  expect not price(18, "$").agrees_with(price(18, "EUR"))
}

expect normalize_code(" ken-250 ") == "KEN-250"
expect normalize_code("012345678905") == normalize_code("0012345678905")
expect normalize_code("042") != normalize_code("42")

test "two addresses share a code just if they have the same last part and variant" {
  code = link_code("https://shop.example/products/kenya?utm_source=feed&variant=41")
  expect code is not none
    and link_code("/collections/all/Kenya/?variant=41&currency=USD#offer") == code
  for address in ["/kenya?variant=4", "/kenya?variant=411", "/peru?variant=41"] {
    expect link_code(address) != code
  }

  for address in [
    "", "/kenya", "/kenya?variant=", "/kenya?invariant=41", "/kenya#?variant=41", "?variant=41",
  ] {
    expect link_code(address) is none
  }
}
