// Joins the digits of a price whose thousands are set apart by a space or an apostrophe.
part of vocabulary

// Like `unicode.words`, but leaves in a no-break space that may separate thousands.
pub fn words_of(text: Str) -> List<Str> {
  if text.is_ascii() { return unicode.words(text) }

  var words = List<Str>(), start = 0
  for (at, char) in unicode.char_indices(text) {
    if not char.is_space() or (char != ' ' and may_separate_thousands(text, at, char)) { continue }

    if start < at { words.push(text[start..at]) }
    start = at + char.utf8_size()
  }

  if start < text.size { words.push(text[start..]) }
  words
}

// Whether the character at `at` is such a mark, between a digit and exactly three more.
fn may_separate_thousands(text: Str, at: Int, char: Char) -> Bool {
  char is ' ' | '\u{a0}' | '\u{202f}' | '\'' | '’'
    and text.bytes[..at] is [.., '0'..='9']
    and text.bytes[at + char.utf8_size()..].skip(0, decimal_digits) == 3
}

const decimal_digits = ascii_set("0123456789")

// A part of some text, from one such mark up to the next. Only the first has none.
type Piece { mark: Char?, text: Str, tokens: List<Text> }

fn split_at_marks(text: Str) -> List<Piece> {
  var pieces = List<Piece>(), start = 0, mark: Char? = none
  for (at, char) in unicode.char_indices(text) {
    if not may_separate_thousands(text, at, char) { continue }

    pieces.push(Piece { mark, text: text[start..at], tokens: split_tokens(text[start..at]) })
    mark = char
    start = at + char.utf8_size()
  }

  pieces.push(Piece { mark, text: text[start..], tokens: split_tokens(text[start..]) })
  pieces
}

// Returns the tokens of some text, with each price's amount as one. If the whole text `is_price`,
// it needs no currency to show that.
fn tokenize(text: Str, is_price: Bool = false) -> List<Text> {
  var pieces = split_at_marks(text)
  var tokens = replace(edit pieces[0].tokens, [])
  for at in 1..pieces.size {
    piece = pieces[at]
    if not ends_with_code(pieces[at - 1].text.char_list())
        and continues_price(tokens, pieces[at..], is_price) {
      tokens[tokens.size - 1].add(piece.tokens[0])
      tokens.extend(piece.tokens[1..])
    } else {
      if piece.mark is some(mark) and not mark.is_space() { tokens.push("{mark}") }
      tokens.extend(piece.tokens)
    }
  }

  tokens
}

// Whether the number that ends `before` and the digits that begin `rest` are one amount.
fn continues_price(before: [Text], rest: [Piece], is_price: Bool) -> Bool {
  (lead, number) = (before[..before.size - 1], before[before.size - 1])
  is_measure = rest[0].tokens is [_, unit, ..] and (unit == "%" or unit_named(unit) is not none)
  if is_measure or not number.bytes.all(byte => byte.is_digit()) or awaits_number(lead) {
    return false
  }

  currency_leads = lead is [.., sign] and currency_named(sign) is not none
  currency_follows = rest.first_where(piece => piece.tokens.size > 1) is some(last)
    and currency_named(last.tokens[1]) is not none
  currency_follows or ((is_price or currency_leads) and rest[0].mark != ' ')
}

// Whether the next number is a count of bags or the 60 of "V 60", and so part of the variant.
fn awaits_number(tokens: [Text]) -> Bool {
  match tokens {
    [.., "v"] => true
    [.., word, "of"] => is_pack_word(word)
    [.., word, "x" | "×"] => word is "bag" | "bags" or unit_named(word) is not none
    else => false
  }
}
