fn price(amount: Amount, currency: Str) -> Price { Price { amount, currency } }

test "prices agree if the amounts are equal and the currencies may be" {
  expect price(18, "USD").agrees_with(price(18, each("USD", "$", "")))
  expect not price(18, "USD").agrees_with(price(18.01, "USD"))
  expect not price(18, "USD").agrees_with(price(18, "CAD"))
  expect not price(18, "$").agrees_with(price(18, "EUR"))
}

expect normalize_code(" ken-250 ") == "KEN-250"
expect normalize_code("012345678905") == normalize_code("0012345678905")
expect normalize_code("042") != normalize_code("42")
