// Reads the wording after "in stock" that puts it off or denies it, as in "Back in stock 15 Feb".
part of vocabulary

// Returns how many tokens such a phrase takes up, if `tokens` begins with one.
fn not_yet_in_stock(tokens: [Text]) -> Int? {
  match tokens {
    ["back", "in", "stock", ":" | "," | "-" | "–" | "—" | "(", ..] => {
      size = try date_size(tokens[4..])
      if begins_remark(tokens[3], tokens[4..], size) { none } else { 4 + size }
    }
    ["back", "in", "stock", "." | "/", ..] => none
    ["back", "in", "stock", ..] => 3 + try date_size(tokens[3..])
    ["in", "stock", "soon" | "shortly", ..] => 3
    ["in", "stock", ":" | "again" | "very", "soon" | "shortly", ..] => 4
    ["in", "stock", ":" | "?", "no", "minimum" | "min" | "limit" | "subscription", ..] => none
    ["in", "stock", ":" | "?", "0", "%", ..] => none
    ["in", "stock", ":" | "?", "no" | "none" | "0", ..] => 4
    else => none
  }
}

// Whether what looks like a date after a mark goes on, as in ", March harvest" or ": may sell out".
fn begins_remark(mark: Str, tokens: [Text], size: Int) -> Bool {
  rest = tokens[size..]
  goes_on =
    not rest.is_empty() and rest[0].char_list().all(unicode.is_letter) and read_phrase(rest) is none
  goes_on and match tokens[..size] {
    ["may" | "sun"] | ["next", "day"] => true
    [only] => mark != ":" and is_date_word(only)
    else => false
  }
}

// Returns how many tokens a date takes up, with the words that lead up to it.
fn date_size(tokens: [Text]) -> Int? {
  var size = 0
  while size < tokens.size and may_be_in_date(tokens[size..]) { size += 1 }

  run = tokens[..size]
  if run.any(token => is_date_word(token)) or has_date_in_digits(run) {
    return 1 + try run.find_last_where(token => {
      is_date_word(token) or is_number(token) or is_ordinal(token)
    })
  }

  is_period =
    (run.has("in") or run.has("next")) and interval_of("1", try tokens.get(size)) is not none
  if is_period { size + 1 } else { none }
}

// A number isn't part of a date if it begins a size or a price.
fn may_be_in_date(tokens: [Text]) -> Bool {
  first = tokens[0]
  if is_number(first) {
    return first != "0"
      and (read_bag(tokens) else read_pack(tokens)) is none
      and money(tokens) is none
  }

  is_date_word(first)
    or is_ordinal(first)
    or first is "in" | "on" | "by" | "from" | "around" | "next" | "this" | "early" | "mid" | "late"
      | "the" | "end" | "of" | "again" | "very" | "," | "." | "/" | "-" | "–"
}

fn is_ordinal(token: Str) -> Bool { token is "st" | "nd" | "rd" | "th" }

fn is_date_word(token: Str) -> Bool {
  token is "soon" | "shortly" | "tomorrow" | "monday" | "tuesday" | "wednesday" | "thursday"
    | "friday" | "saturday" | "sunday" | "january" | "february" | "march" | "april" | "may" | "june"
    | "july" | "august" | "september" | "october" | "november" | "december" | "mon" | "tue" | "tues"
    | "wed" | "thu" | "thur" | "thurs" | "fri" | "sat" | "sun" | "jan" | "feb" | "mar" | "apr"
    | "jun" | "jul" | "aug" | "sep" | "sept" | "oct" | "nov" | "dec"
}

// Knows 2027-02-15, 15/02/2027, 15.02.27, 2/15, "the 15th" and "early 2027".
fn has_date_in_digits(run: [Text]) -> Bool {
  at = run.find_where(token => is_number(token)) else return false
  lead = run[..at].last() else ""
  parts = if run[at].count(".") == 2 {
    run[at].split('.').map(part => copy part)
  } else {
    copy run[at..]
  }

  match parts.filter_map(part => part.to_int())[..] {
    [1000..=9999, 1..=12, ..] => true
    [1..=31, 1..=12, _, ..] | [1..=12, 1..=31, _, ..] => true
    [1..=31, 1..=12] | [1..=12, 1..=31 | 1000..=9999] => run.has("/")
    [1000..=9999] => lead is "in" | "early" | "mid" | "late"
    [1..=31] => lead == "the" and run.any(token => is_ordinal(token))
    else => false
  }
}
