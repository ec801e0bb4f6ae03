test "two addresses share a code just if they have the same last part and variant" {
  code = link_code("https://shop.example/products/kenya?utm_source=feed&variant=41")
  expect code is not none
    and link_code("/collections/all/Kenya/?variant=41&currency=USD#offer") == code
  for address in ["/kenya?variant=4", "/kenya?variant=411", "/peru?variant=41"] {
    expect link_code(address) != code
  }

  for address in [
    "", "/kenya", "/kenya?variant=", "/kenya?invariant=41", "/kenya#?variant=41", "?variant=41",
  ] {
    expect link_code(address) is none
  }
}
