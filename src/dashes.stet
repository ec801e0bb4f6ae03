// Reads a range of prices, such as "$18.00 – $55.00".
part of vocabulary

// Returns the text's only two prices, if they rise, share a currency and have just a dash between.
pub fn read_range(text: Str) -> Ends? {
  if not text.char_list().any(is_dash) { return none }

  tokens = tokenize(with_spaced_dashes(text))
  for at in 0..tokens.size {
    (low, size) = money(tokens[at..]) else continue
    if tokens.get(at + size) != "-" { continue }

    (high, _) = money(tokens[at + size + 1..]) else continue

    // "From" makes a lone amount no bag's price, but it leaves a range as it is.
    lead = tokens[..at].filter(token => token is not "from" | "starting")
    prices = terms_of(lead + tokens[at..]).filter_map(term => match term {
      :price(price) | :sale_price(price) => price
      else => none
    })

    is_range = prices == [low, high] and low.amount < high.amount and low.shares_currency(high)
    return if is_range { Ends { low, high } } else { none }
  }

  none
}

// Makes a token of each dash, even in "18 kr-55 kr", unless it joins words such as "pour-over".
fn with_spaced_dashes(text: Str) -> Text {
  chars = " {text} ".char_list()
  var spaced = ""
  for at in 1..chars.size - 1 {
    is_in_phrase = unicode.is_letter(chars[at - 1]) and unicode.is_letter(chars[at + 1])
    if is_dash(chars[at]) and not is_in_phrase {
      spaced.add(" - ")
    } else {
      spaced.push_char(chars[at])
    }
  }

  spaced
}

fn is_dash(char: Char) -> Bool {
  char is '-' | '\u{2010}'..='\u{2015}' | '\u{2212}' | '\u{fe58}' | '\u{fe63}' | '\u{ff0d}'
}
