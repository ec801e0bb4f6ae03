fn bags(text: Str) -> Text {
  terms_in(text).filter_map(term => if term is :bag(bag) { "{bag}" } else { none }).join("; ")
}

fn prices(text: Str) -> Text {
  terms_in(text).filter_map(term => if term is :price(price) { "{price}" } else { none }).join("; ")
}

test "weights" {
  expect bags("250g, 1 KG, 12-oz, 2\u{a0}lbs") == "250 g; 1 kg; 12 oz; 2 lb"
  expect bags("0,25 kg 2.268kg 1,000 g") == "0.25 kg; 2.268 kg; 1000 g"
  expect bags("2x250g or 250 g × 3") == "2 x 250 g; 3 x 250 g"
  expect bags("1800 masl, 5 great cups, 99999999999999999999 g") == ""
}

test "prices" {
  expect prices("$18, £9.50, 9,50 €, CA$20") == "$18.00; 9.50 GBP; 9.50 EUR; 20.00 CAD"
  expect prices("$1,234.50 USD 1.234,50 EUR ¥1,800") == "1234.50 USD; 1234.50 EUR; ¥1800.00"
  expect prices("Lot 5 $18") == "$18.00"
  expect prices("18 € 250 g") == "18.00 EUR" and bags("18 € 250 g") == "250 g"
}

test "an amount that isn't what a bag costs is no price, and its unit is no bag" {
  text = each("was $20", "From: $9", "save $2", "$2 off", "+ $5", "£3.80 / 100g", "$24 per lb")
  expect prices(text) == "" and bags(text) == ""
}

test "a price may be given per bag size" {
  expect prices("$18 / 250g") == "$18.00" and bags("$18 / 250g") == "250 g"
}

test "intervals" {
  expect terms_in(each("every 2 weeks", "Every other week", "bi-weekly", "every 14 days"))
    == [:interval(:days(14))]
  expect terms_in(each("/mo", "per month", "once a month")) == [:interval(:months(1))]
}

test "the longest phrase wins" {
  expect terms_in(each("Not in stock", "back in stock soon")) == [:availability(:out_of_stock)]
  expect terms_in("no subscription") == [:one_time]
}

test "any text can be read" (text: Text) { _ = terms_in(text) }

test "a price field is read exactly, or not at all" {
  expect parse_price(each("1800", "1800.000", "1,800", "1.800,00")) == Price { amount: 1800 }
  expect parse_price(each("9.5 usd", "US$9.50")) == Price { amount: 9.5, currency: "USD" }
  expect parse_price(each("", "free", "-5 USD", "9.999 USD", "9 - 12", "1e5")) is none
}

test "a part of a unit isn't read as a larger bag" {
  expect bags("1/2 lb, .5 kg, ¼ lb, 2½ lb, 1 3/4 lb") == "0.5 lb; 0.5 kg; 0.25 lb; 2.5 lb; 1.75 lb"
  expect bags("Lot 1 / 250g. 5 kg") == "250 g; 5 kg"
}

test "'over' makes an amount a threshold, unless it ends a grind's name" {
  expect prices(each("Pour over $19", "pour-over $19", "pour\u{2011}over $19")) == "$19.00"
  expect prices(each("Free shipping over $40", "Free shipping on pour over over $40")) == ""
}

test "an interval's number may be a word" {
  (word, count) = each(("two", 2), ("three", 3), ("four", 4), ("six", 6), ("eight", 8))
  expect terms_in("every {word} weeks") == [:interval(:days(7 * count))]
  expect terms_in("every {word} fortnights") == [:interval(:days(14 * count))]
  expect terms_in("every {word} years") == [:interval(:months(12 * count))]
}

type Grams = Int where 1 <= it <= 99_999
type Cents = Int where 0 <= it <= 99_999_999

test "any size and price read back, in either order" (
  thousandths: Grams,
  unit: Unit,
  cents: Cents,
) {
  bag = Bag {
    quantity: Quantity.units(if unit == :g { 1000 * thousandths } else { thousandths }),
    unit,
  }

  price = Price { amount: Amount.units(cents), currency: "$" }
  for text in ["{bag} {price}", "{price} / {bag}", "{bag}: ${price.amount.text().with_commas()}"] {
    is_unit_price = text.ends_with("/ 100 g")
    expected = if is_unit_price { (text, "", "") } else { (text, "{bag}", "{price}") }
    expect (text, bags(text), prices(text)) == expected
  }
}

const scraps: [Str] = [
  "1",
  "3",
  "250",
  "9223372036854775807",
  " ",
  "\u{a0}",
  "\u{202f}",
  "'",
  "’",
  "/",
  "⅓",
  ".",
  "$",
  "kr",
  "lb",
  "g",
  "x",
  "é",
  "\u{301}",
  "%",
]

type Scrap = Int where 0 <= it < 20

test "any jumble of digits and marks can be read, and keeps all its words" (drawn: List<Scrap>) {
  text = drawn.map(at => scraps[at]).join("")
  _ = terms_in(text)
  _ = parse_price(text)
  expect unicode.words(words_of(text).join(" ")) == unicode.words(text)
}
