// Splits a shop's wording, such as "250g whole bean, £9.50", into the terms that it's made of.
part dashes, restock, thousands

import unicode
import ./offer { Amount, Availability, Ends, Price }
import ./variant { Bag, Grind, Interval, Quantity, Unit }

pub type Term =
  | bag(Bag)
  | pack(Int, List<Text>)  // A count of bags that isn't next to their weight, and its words.
  | price(Price)
  | sale_price(Price)
  | grind(Grind)
  | method(Grind, Text)  // A word such as "espresso", which may also be part of a coffee's name.
  | one_time
  | subscription
  | subscribe  // That very word, which may also invite a shopper to something else.
  | interval(Interval)
  | availability(Availability)
  | filler(Text)
  | pause  // Punctuation, or an amount that isn't what a bag costs.
  | word(Text)

pub fn terms_in(text: Str) -> List<Term> { terms_of(tokenize(text)) }

fn terms_of(tokens: [Text]) -> List<Term> {
  var terms = List<Term>(), at = 0, after_grind = 0
  while at < tokens.size {
    rest = tokens[at..]
    (term, size) = read_price(tokens[after_grind..at], rest)
      else read_lot_number(tokens[..at], rest)
      else read_bag(rest)
      else read_pack(rest)
      else read_habit(rest)
      else read_interval(rest, follows_price: terms.last() is some(:price(_) | :sale_price(_)))
      else read_qualified_stock(tokens[..at], rest)
      else read_phrase(rest)
      else read_other(rest)
    terms.push(term)
    at += size

    // The end of a grind's name, such as "pour over", doesn't qualify the price that follows it.
    if term is :grind(_) | :method(_, _) { after_grind = at }
  }

  terms
}

// Returns lower-case words, numbers and single marks. A hyphen inside a word only separates.
fn split_tokens(text: Str) -> List<Text> {
  chars = unicode.lower(normalize(" {text} ")).char_list()
  var spaced = ""
  for at in 1..chars.size - 1 {
    (before, char, after) = (chars[at - 1], chars[at], chars[at + 1])
    continues = if char is '.' | ',' {
      before.is_digit() and after.is_digit()
    } else if char.is_digit() {
      before.is_digit()
        or (before is '.' | ',' and chars[at - 2].is_digit())
        or (before == '.' and chars[at - 2] == ' ')
    } else {
      unicode.is_letter(before) and (unicode.is_letter(char) or char == '$')
    }

    // A pause keeps the 28 of "SL28 / 250g" from being one of two weights.
    if char == '/' and ends_with_code(chars[..at]) { spaced.add(" |") }

    if not continues { spaced.push(' ') }
    if before == ' ' and char == '.' and after.is_digit() { spaced.push('0') }
    is_hyphen = char is '-' | '\u{2010}'
    if not (is_hyphen and is_in_word(before) and is_in_word(after)) { spaced.push_char(char) }
  }

  unicode.words(spaced).map(token => copy token)
}

// Writes each character in its plainest form, and so "1⅓" as "1 1/3".
fn normalize(text: Str) -> Text {
  if text.is_ascii() { return text }

  var spaced = ""
  for char in text.chars {
    if char is '¼'..='¾' | '⅐'..='⅞' { spaced.push(' ') }
    spaced.push_char(char)
  }

  unicode.nfkc(spaced).replace("\u{2044}", "/")
}

// Whether the last word is one such as "SL28", whose digits aren't a number as those of "2x250" or
// "kr250" are.
fn ends_with_code(chars: [Char]) -> Bool {
  last = chars.find_last_where(char => char != ' ') else return false
  letter = chars[..last + 1].find_last_where(char => not char.is_digit()) else return false
  if letter == last or not unicode.is_letter(chars[letter]) { return false }

  start = 1 + (chars[..letter].find_last_where(char => not unicode.is_letter(char)) else -1)
  letters = chars[start..letter + 1].map(char => "{char.lower_ascii()}").join("")
  letters != "x" and currency_named(letters) is none
}

fn is_in_word(char: Char) -> Bool { unicode.is_letter(char) or char.is_digit() }
pub fn is_number(token: Str) -> Bool { token.get(0) is some(byte) and byte.is_digit() }

// Rewrites 1,234.50 or 1.234,50 as 1234.50. Only the caller knows whether 1.250 is a whole number.
fn plain_number(token: Str, allows_three_places: Bool = false) -> Text {
  dotted = token.replace(",", ".")
  (whole, some(last)) = dotted.cut_last('.') else return dotted
  point = if last.size == 3 and not allows_three_places { "" } else { "." }
  "{whole.replace(".", "")}{point}{last}"
}

// Each reader returns the term that `tokens` begins with, and how many tokens it takes up.
fn read_bag(tokens: [Text]) -> (Term, Int)? {
  if tokens is [count, "x" | "×", ..] and weight(tokens[2..]) is some((bag, size)) {
    return (:bag(Bag { ..bag, count: try count_named(count) }), size + 2)
  }

  if tokens is [count, "bags", "of", ..] and weight(tokens[3..]) is some((bag, size)) {
    return (:bag(Bag { ..bag, count: try count_named(count) }), size + 3)
  }

  (bag, size) = try weight(tokens)
  end = if tokens[size..] is ["bag" | "bags", ..] { size + 1 } else { size }
  if tokens[end..] is ["x" | "×", times, ..]
      and count_named(times) is some(count)
      and money(tokens[end + 1..]) is none {
    return (:bag(Bag { ..bag, count }), end + 2)
  }

  (:bag(bag), size)
}

fn read_pack(tokens: [Text]) -> (Term, Int)? {
  if tokens is [count, "pack" | "packs" | "pk", ..] {
    return (:pack(try count_named(count), copy tokens[..2]), 2)
  }

  [word, "of", count, ..] = tokens else return none
  if not is_pack_word(word) { return none }
  if weight(tokens[2..]) is not none and not is_unlikely_weight(tokens[2..]) { return none }

  (:pack(try count_named(count), copy tokens[..3]), 3)
}

fn is_pack_word(word: Str) -> Bool { word is "pack" | "case" | "box" | "set" | "bundle" }

fn count_named(word: Str) -> Int? {
  match word {
    "one" => 1
    "two" | "second" | "twin" => 2
    "three" | "third" | "triple" => 3
    "four" | "fourth" => 4
    "five" => 5
    "six" => 6
    "seven" => 7
    "eight" => 8
    "nine" => 9
    "ten" => 10
    "eleven" => 11
    "twelve" => 12
    else => word.to_int()
  }
}

// Reads "1/2 lb" or "2 1/2 lb". Any fraction but a half or quarters is doubtful, since "1/3 lb" may
// also offer 1 lb and 3 lb. It mustn't be read as those, or a code could match it with either.
fn fractional_weight(tokens: [Text]) -> (Bag, Int)? {
  (whole, start) = if tokens is [digit, _, "/", ..] and digit.size == 1 {
    (try digit.to_int(), 1)
  } else {
    (0, 0)
  }

  [first, "/", second, word, ..] = tokens[start..] else return none
  (top, bottom, unit) = (try first.to_int(), try second.to_int(), try unit_named(word))
  is_fraction = 1 <= top <= 9 and top < bottom and top.gcd(bottom) == 1
  is_doubtful = bottom is not 2 | 4
  if not is_fraction or (is_doubtful and unit == :g) { return none }

  quantity = Quantity.units(1000 * whole + 1000 * top / bottom)
  (Bag { quantity, unit, is_doubtful }, start + 4)
}

fn weight(tokens: [Text]) -> (Bag, Int)? {
  [number, word, ..] = tokens else return none
  if bag_of(number, word) is some(bag) { return (bag, 2) }

  fractional_weight(tokens) else first_of_two_weights(tokens)
}

// Reads just the 250 of "250/500g", as if that were "250g/500g".
fn first_of_two_weights(tokens: [Text]) -> (Bag, Int)? {
  [first, "/", second, word, ..] = tokens else return none
  if is_number(second) { (try bag_of(first, word), 1) } else { none }
}

fn bag_of(number: Str, word: Str) -> Bag? {
  unit = try unit_named(word)
  Bag { quantity: try Quantity.read(plain_number(number, unit != :g)), unit }
}

// Whether the number before a slash would be an odd weight, as in "18/250g" or "55/1kg". That
// settles it only where the number could also be a price, a count or a lot's.
fn is_unlikely_weight(tokens: [Text]) -> Bool {
  (bag, _) = first_of_two_weights(tokens) else return false
  tokens[2] == "1" or (bag.unit == :g and bag.quantity < 50)
}

fn read_lot_number(before: [Text], tokens: [Text]) -> (Term, Int)? {
  if before is [.., "lot"] and is_unlikely_weight(tokens) { (:word(tokens[0]), 1) } else { none }
}

table unit_named(word: Str) -> Unit? {
  "g" or "gr" or "gram" or "grams"     => :g
  "kg" or "kilo" or "kilos" or "kilogram" or "kilograms" => :kg
  "oz" or "ounce" or "ounces"          => :oz
  "lb" or "lbs" or "pound" or "pounds" => :lb
  else                                 => none
}

fn read_price(before: [Text], tokens: [Text]) -> (Term, Int)? {
  (price, size) = try money(tokens)
  after = tokens[size..]
  if after is ["/" | "per", "100", "g", ..] { return (:pause, size + 3) }
  if after is ["/" | "per", unit, ..] and unit_named(unit) is not none { return (:pause, size + 2) }
  if after is ["off", ..] { return (:pause, size + 1) }

  at = before.find_last_where(token => token is not ":" | "price" | "at")
    else return (:price(price), size)
  match before[at] {
    "was" | "rrp" | "compare" | "from" | "starting" | "save" | "over" | "above" | "spend" | "+"
      | "plus" => (:pause, size)
    "now" | "sale" => (:sale_price(price), size)
    else => (:price(price), size)
  }
}

// Reads the two sides of the slash in "$72 / 1 kg" or "$33 / 1 lb".
pub fn unit_of_rate(before: Str, after: Str) -> Bag? {
  if not after.trim_start().starts_with("1") { return none }

  ["1", word, ..] = tokenize(after)[..] else return none
  unit = try unit_named(word)
  follows_amount = money(tokenize(before).last_items(2)) is not none
  if follows_amount and unit is :kg | :lb { Bag { quantity: 1, unit } } else { none }
}

// Whether a column's header says that its amounts aren't what a bag costs.
pub fn heads_other_amounts(header: Str) -> Bool {
  match tokenize(header)[..] {
    ["was" | "rrp" | "saving" | "savings"] | ["you", "save"] | ["unit", "price"] => true
    [.., "/" | "per", "100", "g"] => true
    [.., "/" | "per", unit] => unit_named(unit) is not none
    else => false
  }
}

fn money(tokens: [Text]) -> (Price, Int)? {
  [first, second, ..] = tokens else return none
  rest = tokens[2..]
  if currency_named(first) is some(currency) {
    amount = try Amount.read(plain_number(second))
    if rest is [word, ..] and is_currency_code(word) {
      return (Price { amount, currency: word.upper_ascii() }, 3)
    }

    return (Price { amount, currency }, 2)
  }

  // In "lot 5 $18" the sign belongs to the next number, but not in "18 € 250 g" or "18 € 16 €".
  if rest is [next, ..]
      and is_number(next)
      and not is_size_after(second, rest)
      and rest.get(1) != second {
    return none
  }

  currency = try currency_named(second)
  (Price { amount: try Amount.read(plain_number(first)), currency }, 2)
}

// Whether what follows a currency's sign is a size, and not an amount such as that of "$18/250g".
fn is_size_after(sign: Str, tokens: [Text]) -> Bool {
  is_plain = first_of_two_weights(tokens) is none
    or (fractional_weight(tokens) is some((bag, _)) and not bag.is_doubtful)
  if is_plain { return read_bag(tokens) is not none }

  usually_leads = sign.ends_with("$") or sign is "£" | "¥"
  not (usually_leads or is_unlikely_weight(tokens))
}

// Reads a field that holds a price and nothing else, such as "18.00 USD", "$18" or "18.000".
pub fn parse_price(text: Str) -> Price? {
  tokens = tokenize(text, is_price: true)
  [number] = tokens.filter(token => is_number(token)) else return none
  currency = match tokens.filter(token => not is_number(token))[..] {
    [] => ""
    [code] if code.size == 3 and code.bytes.all(byte => byte.is_letter()) => code.upper_ascii()
    [sign] => try currency_named(sign)
    else => return none
  }

  // In data that's meant for machines, a point never separates thousands.
  digits = plain_number(number, allows_three_places: number.has('.'))
  Price { amount: try Amount.read(digits.without_trailing_zeros()), currency }
}

fn currency_named(token: Str) -> Text? {
  match token {
    "$" | "¥" | "kr" => token
    "£" => "GBP"
    "€" => "EUR"
    "us$" => "USD"
    "c$" | "ca$" => "CAD"
    "a$" | "au$" => "AUD"
    "nz$" => "NZD"
    else => if is_currency_code(token) { token.upper_ascii() } else { none }
  }
}

fn is_currency_code(token: Str) -> Bool {
  token is "usd" | "cad" | "aud" | "nzd" | "sgd" | "hkd" | "twd" | "mxn" | "cop" | "clp" | "gbp"
    | "eur" | "chf" | "dkk" | "nok" | "sek" | "isk" | "pln" | "czk" | "jpy" | "cny" | "zar"
}

// "Roasted fresh weekly" and "every day" aren't about deliveries.
fn read_habit(tokens: [Text]) -> (Term, Int)? {
  if tokens is ["every" | "each", "day", ..] { return (:word("everyday"), 2) }

  start = match tokens {
    ["roasted" | "roasting", ..] => 1
    ["we", "roast", ..] => 2
    else => return none
  }

  at = start + try tokens[start..].find_where(token => token is not ":" | "fresh" | "freshly")
  (:interval(_), size) = try (read_interval(tokens[at..], follows_price: false)
      else read_phrase(tokens[at..]))
    else return none
  (:word("regularly"), at + size)
}

fn read_interval(tokens: [Text], follows_price: Bool) -> (Term, Int)? {
  opens = tokens[0] is "every" | "each" | "per" | "/" or (follows_price and tokens[0] == "a")
  if not opens { return none }

  at = 1 + try tokens[1..].find_where(token => not is_part_of_count(token))
  period = tokens[at]
  term: Term = match tokens[1..at] {
    [] => :interval(try interval_of("1", period))
    _ if tokens[0] != "every" and period == "day" => return none  // As in "2-day delivery".
    [count] | [count, "nd" | "rd" | "th"] => :interval(try interval_of(count, period))

    // "Every 2-4 weeks" names no one interval, but isn't a one-time purchase either.
    _ if tokens[0] == "every" and interval_of("1", period) is not none => :subscription
    else => return none
  }

  (term, at + 1)
}

fn is_part_of_count(token: Str) -> Bool {
  count_named(token) is not none
    or token is "other" | "few" | "nd" | "rd" | "th" | "or" | "to" | "," | "/" | "-" | "–"
}

pub fn interval_of(number: Str, period: Str) -> Interval? {
  count = if number == "other" { 2 } else { try count_named(number) }
  if count < 1 { return none }

  match period.trim_suffix("s") {
    "day" => :days(count)
    "week" | "wk" => :days(try count.checked_mul(7))
    "fortnight" => :days(try count.checked_mul(14))
    "month" | "mo" => :months(count)
    "year" => :months(try count.checked_mul(12))
    else => none
  }
}

// Reads a phrase about stock that the words around it turn into something else.
fn read_qualified_stock(before: [Text], tokens: [Text]) -> (Term, Int)? {
  if not_yet_in_stock(tokens) is some(size) { return (:availability(:out_of_stock), size) }

  first = tokens[0]
  is_denial = first is "not" | "none" | "0" | "isn" | "aren" | "when" | "will"
    or tokens is ["no", "longer", ..]
  is_degree = first is "almost" | "nearly" | "not"
  if not (is_denial or is_degree or first == "pickup") { return none }

  at = 1 + try tokens[1..].find_where(token => not is_before_stock(token))
  match tokens[at..] {
    ["in", "stock", ..] if first == "none" and before is [.., "grind", ":"] => (:filler(first), 1)
    ["in", "stock", ..] if is_denial => (:availability(:out_of_stock), at + 2)
    ["sold", "out", ..] if is_degree => (:availability(:in_stock), at + 2)
    ["out", "of", "stock", ..] if is_degree => (:availability(:in_stock), at + 3)
    ["available", "for" | "on", "subscription", ..] if first == "not" => (:one_time, at + 3)
    ["available", ..] if first == "not" => (:availability(:out_of_stock), at + 1)
    ["unavailable", ..] if first == "pickup" => (:word(first), at + 1)
    else => none
  }
}

// Rewrites wording as if it had no condition, so that "when back in stock" is no denial. The words
// on either side join up, as in "not when sold out", so this can't be done once they're terms.
pub fn as_statement(text: Str) -> Text { text.lower_ascii().replace("when", "") }

fn is_before_stock(token: Str) -> Bool {
  token is "'" | "’" | "t" | "s" | "it" | "this" | "is" | "be" | "longer" | "currently" | "yet"
    | "back"
}

fn read_phrase(tokens: [Text]) -> (Term, Int)? {
  for size in reverse 1..min(tokens.size, longest_phrase) + 1 {
    if meaning_of(tokens[..size].join(" ")) is some(term) { return (term, size) }
  }

  none
}

const longest_phrase = 4

fn meaning_of(phrase: Str) -> Term? {
  match phrase {
    "whole bean" | "whole beans" | "wholebean" | "unground" => :grind(:whole_bean)
    "ground" | "pre ground" => :grind(:ground)
    "beans" => :method(:whole_bean, phrase)
    "espresso" => :method(:espresso, phrase)
    "filter" | "drip" => :method(:filter, phrase)
    "pour over" | "pourover" | "v 60" => :method(:pour_over, phrase)
    "chemex" => :method(:chemex, phrase)
    "french press" | "cafetiere" | "cafetière" | "plunger" => :method(:french_press, phrase)
    "aeropress" => :method(:aeropress, phrase)
    "moka pot" | "moka" | "stovetop" | "stove top" => :method(:moka_pot, phrase)
    "cold brew" => :method(:cold_brew, phrase)
    "turkish" => :method(:turkish, phrase)
    "fine" => :method(:fine, phrase)
    "medium" => :method(:medium, phrase)
    "coarse" => :method(:coarse, phrase)
    "one time" | "onetime" | "one off" | "once" | "single purchase" | "no subscription"
      | "without subscription" | "without a subscription" | "non subscribers" => :one_time
    "subscribe" => :subscribe
    "subscription" | "subscriptions" | "subscriber" | "subscribers" | "recurring" | "autoship"
      | "auto ship" | "auto delivery" | "repeat delivery" | "subscribed" | "bimonthly"
      | "bi monthly" | "semi monthly" | "twice monthly" | "twice a month" => :subscription
    "weekly" | "once a week" => :interval(:days(7))
    "fortnightly" | "biweekly" | "bi weekly" => :interval(:days(14))
    "monthly" | "once a month" => :interval(:months(1))
    "quarterly" => :interval(:months(3))
    "yearly" => :interval(:months(12))
    "in stock" | "low stock" | "available now" => :availability(:in_stock)
    "out of stock" | "sold out" | "soldout" | "unavailable" | "not available" | "discontinued"
      | "no longer available" => :availability(:out_of_stock)
    "pre order" | "preorder" => :availability(:preorder)
    "back order" | "backorder" | "backordered" => :availability(:backorder)
    "a" | "and" | "at" | "for" | "of" | "on" | "or" | "per" | "the" | "with" | "your" | "each"
      | "bag" | "bags" | "coffee" | "size" | "net" | "weight" | "grind" | "price" | "prices"
      | "regular" | "sale" | "now" | "was" | "from" | "save" | "off" | "only" | "left" | "buy"
      | "purchase" | "choose" | "select" | "deliver" | "delivered" | "per delivery" | "availability"
      | "incl" | "inc" | "vat" | "add to cart" | "add to basket" | "add to bag" | "notify me"
      | "ready to ship" | "ships today" | "ships tomorrow" | "cancel anytime"
      | "can be backordered" => :filler(phrase)
    else => none
  }
}

fn read_other(tokens: [Text]) -> (Term, Int) {
  if tokens is [_, "%", ..] { return (:pause, 2) }
  if tokens[0].char_list().any(is_in_word) { (:word(tokens[0]), 1) } else { (:pause, 1) }
}
