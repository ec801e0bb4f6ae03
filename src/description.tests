import ./variant { Unit }

fn variant_of(text: Str) -> Text { "{describe(text).variant()}" }

test "a title gives a name and a variant" {
  title = describe_title("Kenya Nyeri No. 2 - 12 oz (340 g) - Ground for filter - Monthly")
  expect title.name == ["kenya", "nyeri", "no", "2"]
  expect "{title.variant()}" == "12 oz, filter, subscription every month"
}

test "a way of brewing in a coffee's name is no grind" {
  title = describe_title(each("House Espresso 250g", "Espresso - 250g", "250g Medium Roast"))
  expect title.grinds.is_empty()
  expect variant_of("Espresso Blend 250g / Filter") == "250 g, filter, one-time"
  expect variant_of("Kenya espresso grind") == "no size, espresso, one-time"
}

test "wording that lists choices names none of them" {
  expect variant_of("250g or 1kg, whole bean or ground") == "no size, one-time"
  expect variant_of("weekly, monthly or quarterly") == "no size, subscription"
  expect variant_of("One-time or subscription") == "no size, unclear terms"
}

test "a code isn't read as wording" {
  row = describe("1 kg (SKU: ken-250g-monthly)")
  expect row.codes == ["KEN-250G-MONTHLY"] and "{row.variant()}" == "1 kg, one-time"
}

test "a sale price replaces the regular one" {
  expect describe("Regular price $20 Sale price $18").prices
    == [Price { amount: 18, currency: "$" }]
}

test "'available' means in stock only by itself" {
  expect describe("250g - Available").stock == :known(:in_stock)
  expect describe("Available for pre-order").stock == :known(:preorder)
  expect not describe("Subscription available").is_label()
  expect describe("Only 3 left in stock").is_label()
}

test "nearer wording wins" {
  var row = describe("1 kg, subscribe")
  row.inherit(describe("250g, whole bean, every 2 weeks, $9"))
  expect "{row.variant()}" == "1 kg, whole bean, subscription every 2 weeks"
  expect row.prices.is_empty()
}

test "a shop system's stock phrases aren't taken literally" {
  expect describe("SKU: N/A").codes.is_empty()
  expect describe("12 in stock (can be backordered)").stock == :known(:in_stock)
}

test "a price is read the same whichever grind it's for" {
  grind = each(Grind.all)
  name = grind.label.replace("-", " ").replace(" ", each(" ", "-"))
  (before, after) = each(
    ("250g ", " $19"),
    ("250g ", ": $19.00"),
    ("", " at $19 for 250g"),
    ("250g / ", " price: 19 $"),
    ("250g ", " was $22 now $19"),
    ("250g ", " $19, or $2 off over $40"),
  )
  said = describe("{before}{name}{after}")
  expect said.prices == [Price { amount: 19, currency: "$" }]
  expect said.grinds == [grind]
}

test "a pack of bags isn't one bag" {
  expect variant_of("250g (pack of 3)") == "3 x 250 g, one-time"
}

test "a count of bags is part of the size, however either is written" {
  (weight, size) = each(("250g", "250 g"), ("12-oz", "12 oz"), ("1/2 lb", "0.5 lb"))
  (number, count) = each(("2", 2), ("three", 3), ("12", 12))
  pattern = each(
    "N x W",
    "W × N",
    "W bag x N",
    "N-pack W",
    "W N pk",
    "Kenya N pack - whole bean - W",
    "W (pack of N)",
    "Case of N, W bags",
    "N bags of W",
  )
  said = describe("{pattern.replace("N", number).replace("W", weight)} $50")
  expect "{said.variant().bag else panic("it has a size")}" == "{count} x {size}"
  expect said.prices.size == 1
}

test "other numbers don't count bags" {
  text = each("250g, only 3 bags left", "Pack of 250g", "Lot 2 250g pack", "250g $18 pack")
  expect variant_of(text) == "250 g, one-time"
}

test "a range of intervals is a subscription" {
  expect variant_of("250g $16 every 2-4 weeks") == "250 g, subscription"
}

test "wording that says how often is a subscription, with no interval but the one that it gives" {
  numbers = "one two three four five six seven eight nine ten eleven twelve".words().list()
  count = each(2..=12)
  for written in ["{numbers[count - 1]} weeks", "{count}th week", "{count} wks"] {
    expect variant_of("250g $16 every {written}") == "250 g, subscription every {count} weeks"
  }

  for between in ["-", " – ", " to ", " or ", "/", ", 13 or "] {
    expect variant_of("250g $16 every {count}{between}14 weeks") == "250 g, subscription"
  }

  for vague in ["bi-monthly", "bimonthly", "twice monthly", "twice a month", "auto-delivery"] {
    expect variant_of("250g $16 {vague}") == "250 g, subscription"
  }

  expect variant_of("250g $16 every second week") == "250 g, subscription every 2 weeks"
  expect variant_of("250g $16 a month") == "250 g, subscription every month"
  expect variant_of("250g $16 yearly") == "250 g, subscription every 12 months"
  expect variant_of("250g $18 each, keeps for a month") == "250 g, one-time"
}

test "a bag that's no longer in stock is out of stock" {
  expect describe("250g $18, no longer in stock").stock == :known(:out_of_stock)
}

fn expect_stock(text: Str, expected: Stock) {
  said = describe("250g $18, {text}")
  expect (text, said.stock, said.variant().terms) == (text, expected, :one_time)
}

test "stock that's denied or only promised isn't taken at its word" {
  for denial in ["not", "isn't", "aren’t", "no longer", "none", "0", "when it's", "will be"] {
    for adverb in ["", "currently", "yet", "back"] {
      expect_stock("{denial} {adverb} in stock", :known(:out_of_stock))
    }
  }

  for date in ["in March", "on 5 May", "next week", "on Friday", "in 2 weeks", "shortly"] {
    expect_stock("back in stock {date}", :known(:out_of_stock))
  }

  for degree in ["almost", "nearly", "not"] {
    for phrase in ["sold out", "out of stock"] {
      expect_stock("{degree} {phrase}", :known(:in_stock))
    }
  }

  for text in ["back in stock!", "10 in stock", "not ground, in stock", "in stock, ships Friday"] {
    expect_stock(text, :known(:in_stock))
  }

  for text in ["pickup currently unavailable", "not available for subscription"] {
    expect_stock(text, :unstated)
  }
}

test "two numbers with a slash and one unit give no one size, but for halves and quarters" {
  numbers = ["1", "2", "2.5", "3", "4", "8", "12", "16", "250", "500"]
  (first, second) = (each(numbers), each(numbers))
  is_known = "{first}/{second}" is "1/2" | "1/4" | "3/4"
  for slash in ["/", " / ", "\u{2044}"] {
    for unit in Unit.all {
      for pattern in ["_ $9", "$9 _", "$9 / _", "Kenya - _ - 9 €", "2 x _ $9"] {
        text = pattern.replace("_", "{first}{slash}{second} {unit.name}")
        said = describe(text)
        is_one = is_known or (first == second and not pattern.starts_with("2 x"))
        amounts = said.prices.map(price => "{price.amount}")
        expect (text, said.lists_sizes(), amounts) == (text, not is_one, ["9.00"])
      }
    }
  }
}

test "two sizes are read the same with one unit as with two" {
  (short, long) =
    each(("250/500g", "250g/500g"), ("8 / 12 oz", "8 oz / 12 oz"), ("1/2.5kg", "1kg/2.5kg"))
  pattern = each("_ $18", "18 € _", "Micro Lot _", "Pack of _", "2x_", "_ sold out")
  expect describe(pattern.replace("_", short)) == describe(pattern.replace("_", long))
}

test "not even a code could match a fraction with another size" {
  (fraction, same) =
    each(("1/3 lb", "151 g"), ("⅔ lb", "2/3 lb"), ("1⅓ lb", "1 1/3 lb"), ("3/8 lb", "6 oz"))
  variant = describe(fraction).variant()
  expect variant.bag is none and variant.is_compatible(describe(same).variant())
  for other in ["1 lb", "2 lb", "3 lb", "8 lb", "11 lb", "1/8 lb"] {
    expect variant.differs_in_size(describe(other).variant())
  }
}

test "a price, a grind, a count or a name before a slash isn't a weight" {
  before = each(
    "$18",
    "18 €",
    "USD 18.50",
    "Lot 5 $180",
    "Lot 5 €18",
    "V60",
    "Pack of 2",
    "Lot 12",
    "Kenya SL28",
  )
  bag = each("250g", "1kg")
  expect describe("{before}{each("/", " / ")}{bag}") == describe("{before}, {bag}")
}

test "a number beside a price isn't part of it" {
  pattern = each(
    "$350_250g",
    "$350_250 grams",
    "$350_100% arabica",
    "$350_12 cups",
    "$350_1800 masl",
    "$350.00_100 cups",
    "$350 100 cups",
    "Lot 5_100 $350",
    "Score 87.5_350 kr",
    "100-350 kr",
    "Kenya SL28_350 kr",
    "250g V-60_350 kr",
    "250g x 2_350 kr",
    "250g, pack of 3_350 kr",
    "SKU: K-1_350 kr",
  )
  said = describe(pattern.replace("_", each(" ", "\u{a0}", "\u{202f}")))
  expect said.prices.map(price => "{price.amount}") == ["350.00"]
  apart = describe(pattern.replace("_", " - "))
  expect (said.bags, said.grinds, said.codes) == (apart.bags, apart.grinds, apart.codes)
}

test "a bag with no grind may be in stock" {
  expect describe("1kg $55.00 Grind: None In stock").stock == :known(:in_stock)
}

fn ends_of(text: Str) -> Text {
  if range_in(text) is some(ends) { "{ends.low} to {ends.high}" } else { "" }
}

test "a range has any hyphen or dash between its prices, spaced or not" {
  dash = each("-", "\u{2010}", "\u{2011}", "\u{2012}", "–", "—", "\u{2212}")
  between = each("_", " _ ", " _", "\u{a0}_\u{a0}").replace("_", dash)
  for (written, ends) in [
    ("$18.00_$55.00", "$18.00 to $55.00"),
    ("$18_$55 USD", "$18.00 to 55.00 USD"),
    ("18,00 €_55,00 €", "18.00 EUR to 55.00 EUR"),
    ("18.00 USD_55.00 USD", "18.00 USD to 55.00 USD"),
    ("CHF 18_CHF 55", "18.00 CHF to 55.00 CHF"),
    ("CA$18_CA$55", "18.00 CAD to 55.00 CAD"),
    ("950 kr_1 250 kr", "950.00 kr to 1250.00 kr"),
  ] {
    expect ends_of(written.replace("_", between)) == ends
  }
}

test "a range's line may have other wording, and amounts that aren't prices" {
  pattern = each(
    "From _",
    "Starting at _",
    "Sale price _",
    "Was $60, now _",
    "250g - pour-over _ - In stock",
    "_ ($72 / kg)",
    "Lot 5 _",
    "SKU: KR250 _",
  )
  expect ends_of(pattern.replace("_", "$18 – $55")) == "$18.00 to $55.00"
}

test "any other line isn't a range" {
  text = each(
    "$55 – $18",
    "$18 – $18",
    "$18 – £55",
    "18 USD – 55 CAD",
    "$18 to $55",
    "$18 $55 - in stock",
    "$18 -- $55",
    "$18 – 1kg $55",
    "$18 – now $55",
    "$18 – 55",
    "$18 – $55 – $90",
    "$18 – $55 or $18",
    "$18 – $72 / kg",
    "Was $18 – $55",
    "Save $2 – $5",
    "–",
  )
  expect range_in(text) is none
}

// The wording is read just as "Sold out" would be, and takes nothing from a size or price after it.
fn expect_sold_out(wording: Str) {
  for pattern in ["_", "1kg $55 _", "_ 12 oz $18", "_ 18 € 250g", "_ 2 x 250g", "_ $18 / 250g"] {
    text = pattern.replace("_", wording)
    expect (text, describe(text)) == (text, describe(pattern.replace("_", "Sold out")))
  }
}

test "'Back in stock' is out of stock before a date, however that's written" {
  months = "January February March April May June July August September October November December"
  name = each((months + " Sept").words().list())
  for month in [name, name.first_bytes(3)] {
    for date in ["_", "15 _", "_ 15", "in _", "early _", "mid-_", "in late _", "by the end of _"] {
      for opening in ["Back in stock ", "BACK IN STOCK: "] {
        expect_sold_out(opening + date.replace("_", month))
      }
    }
  }
}

test "such a date may have a weekday or a year, or be in digits" {
  date = each(
    "2027-02-15",
    "2027/2/15",
    "15/02/2027",
    "02/15/27",
    "15-02-2027",
    "15.02.2027",
    "15/02",
    "15 Feb 2027",
    "Feb. 15th, 2027",
    "Mon 15 Feb",
    "Monday, February 15",
    "the 1st of March",
    "the 15th",
    "early 2027",
  )
  expect_sold_out("Back in stock{each(" ", ": ", " on ", ": by ", " – ", ", ")}{date}")
}

test "stock that's promised, or denied after the words, is out of stock" {
  expect_sold_out(
    each(
      "In stock soon",
      "In stock again shortly",
      "Back in stock: soon",
      "Back in stock: next week",
      "Back in stock early next month",
      "In stock: No",
      "In stock:0",
      "In stock? None",
    )
  )
}

test "a number or a word that's no date or denial leaves a bag in stock" {
  wording = each(
    "Back in stock, 12 left",
    "Back in stock: 12",
    "Back in stock: 2 day delivery",
    "Back in stock 2-3 day delivery",
    "Back in stock: 10-12 bags",
    "Back in stock: 1/2 lb",
    "Back in stock: 8/12 oz",
    "Back in stock 18.50 €",
    "Back in stock: 4.8/5 stars",
    "Back in stock: 2027 harvest",
    "Back in stock, 2nd harvest",
    "Back in stock: late harvest",
    "Back in stock since 15 Feb",
    "Back in stock, March harvest",
    "Back in stock: may sell out",
    "Back in stock: sun-dried",
    "In stock: 10",
    "In stock: 0.5 kg",
    "In stock: 0% VAT",
    "In stock, no minimum order",
    "In stock: no minimum order",
    "In stock: no subscription needed",
  )
  expect (wording, describe(wording).stock) == (wording, :known(:in_stock))
}
