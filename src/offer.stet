// What one source says about one variant, in the form that all four sources are read into.
import unicode
import ./markup { Position }
import ./variant { Variant }

pub table Source | label: Str {
  page           | "page"
  microdata      | "microdata"
  json_ld        | "JSON-LD"
  feed           | "feed"
}

pub data Location { file: Text, position: Position }

pub Location is Shown {
  fn text(self) -> Text { "{@file}:{@position.line}:{@position.column}" }
}

pub type Amount = Decimal(2)

// `currency` is a code such as USD, a sign that several currencies share, or empty if unstated.
pub data Price { amount: Amount, currency: Text = "" }

pub Price is Shown {
  fn text(self) -> Text {
    if @currency is "" | "$" | "¥" { "{@currency}{@amount}" } else { "{@amount} {@currency}" }
  }
}

pub fn Price.agrees_with(self, other: Price) -> Bool {
  claim result == not are_different_prices(self, other)

  @amount == other.amount and @shares_currency(other)
}

pub fn Price.shares_currency(self, other: Price) -> Bool {
  claim result == not are_different_currencies(self, other)

  may_mean(@currency, other.currency) or may_mean(other.currency, @currency)
}

fn may_mean(sign: Str, code: Str) -> Bool {
  sign == code or match sign {
    "" => true
    "$" => code is "USD" | "CAD" | "AUD" | "NZD" | "SGD" | "HKD" | "TWD" | "MXN" | "COP" | "CLP"
    "¥" => code is "JPY" | "CNY"
    "kr" => code is "DKK" | "NOK" | "SEK" | "ISK"
    else => false
  }
}

pub spec fn are_different_prices(a: Price, b: Price) -> Bool {
  a.amount != b.amount or are_different_currencies(a, b)
}

// Two currencies differ unless one is unstated, or one is the sign that the other is written with.
pub spec fn are_different_currencies(a: Price, b: Price) -> Bool {
  a.currency != b.currency
    and a.currency != ""
    and b.currency != ""
    and not is_written_with(a.currency, b.currency)
    and not is_written_with(b.currency, a.currency)
}

spec fn is_written_with(code: Str, sign: Str) -> Bool {
  match code {
    "AUD" | "CAD" | "CLP" | "COP" | "HKD" | "MXN" | "NZD" | "SGD" | "TWD" | "USD" => sign == "$"
    "CNY" | "JPY" => sign == "¥"
    "DKK" | "ISK" | "NOK" | "SEK" => sign == "kr"
    else => false
  }
}

// No sign, however many countries use it, lets two currency codes pass for one.
pub proof fn codes_never_agree(a: Price, b: Price) {
  claim if a.currency.size == 3 and b.currency.size == 3 { a.agrees_with(b) == (a == b) }
}

// The two prices of a range such as "$18 – $55".
pub data Ends { low: Price, high: Price }

// A range that a page shows, and what the wording near it says that it's for.
pub data Range {
  ends: Ends,
  variant: Variant = Variant {},
  is_size_sure: Bool = false,  // Otherwise its size may be just the one that's chosen.
  may_be_another_products: Bool = false,
}

pub table Availability | label: Str {
  in_stock             | "in stock"
  out_of_stock         | "out of stock"
  preorder             | "preorder"
  backorder            | "backorder"
}

pub data Offer {
  source: Source,
  location: Location,
  variant: Variant,
  codes: List<Text> = [],  // As `normalize_code` and `link_code` write them.
  price: Price? = none,
  availability: Availability? = none,

  // Whether this only follows from a page's other wording, so that no source can be said to omit
  // it.
  is_implied: Bool = false,
}

pub fn Offer.shares_code(self, other: Offer) -> Bool { @codes.any(code => other.codes.has(code)) }

// Codes ignore case, and a GTIN is the same however many zeros pad it.
pub fn normalize_code(written: Str) -> Text {
  code = unicode.upper(unicode.trim(written))
  is_gtin = code.size is 8 | 12 | 13 and code.bytes.all(byte => byte.is_digit())
  if is_gtin { code.pad_start(14, '0') } else { code }
}

// Something in a source that couldn't be read, and so wasn't compared.
pub data Problem { location: Location, message: Text }
