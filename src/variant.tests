fn bag(quantity: Quantity, unit: Unit, count: Int = 1) -> Bag { Bag { count, quantity, unit } }

test "a bag is the same size in any unit" {
  expect bag(1, :kg).is_same_size(bag(1000, :g))
  expect bag(1, :lb).is_same_size(bag(16, :oz))
  expect bag(12, :oz).is_same_size(bag(340, :g))
  expect bag(2.2, :lb).is_same_size(bag(1, :kg))
}

test "sizes that are only close are different" {
  expect not bag(12, :oz).is_same_size(bag(350, :g))
  expect not bag(225, :g).is_same_size(bag(0.227, :kg))
  expect not bag(250, :g, count: 2).is_same_size(each(bag(250, :g), bag(500, :g)))
}

test "an unstated grind or interval fits any, but stated ones have to be equal" {
  expect Variant { grind: :espresso }.is_compatible(Variant {})
  expect not Variant { grind: :espresso }.is_compatible(Variant { grind: :filter })

  monthly = Variant { terms: :subscription(:months(1)) }
  expect monthly.is_compatible(Variant { terms: :subscription(none) })
  expect not monthly.is_compatible(Variant { terms: :subscription(:days(28)) })
  expect not monthly.is_compatible(Variant {})
}

test "a variant is shown in a shopper's words" {
  pair = Variant { bag: bag(0.5, :kg, count: 2), grind: :moka_pot, terms: :subscription(:days(14)) }
  expect "{pair}" == "2 x 0.5 kg, moka pot, subscription every 2 weeks"
  expect "{Variant {}}" == "no size, one-time"
}
