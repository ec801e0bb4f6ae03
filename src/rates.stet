// Finds the amounts such as "$72 / 1 kg" that may be unit prices. That's also how a 1 kg bag's own
// price may be written, so it depends on the price that they follow.
import ./description { describe }
import ./document { Document }
import ./lines { Line }
import ./tables { is_cell }
import ./variant { Bag }
import ./vocabulary { unit_of_rate }

pub data Rate {
  line: Int,   // The node where its line begins.
  piece: Int,  // Which piece of that line begins with the unit, once it's split at its slashes.
  unit: Bag,
  earlier: List<Int>,  // The node of each line with a price that it follows.
}

// Returns the rates that follow a price in their line, list item or cell.
pub fn find_rates(html: Document, lines: [Line]) -> List<Rate> {
  var rates = List<Rate>()
  for index, line in lines {
    pieces = line.text.split('/').list()
    for piece in 1..pieces.size {
      unit = unit_of_rate(pieces[piece - 1], pieces[piece]) else continue
      item = html.closest(line.at, node => node.name == "li" or is_cell(node)) else line.at
      above = lines[lines.partition_point(other => other.at < item)..index]
      var earlier = above.filter(other => has_price(other.text)).map(other => other.at)
      if has_price(pieces[..piece].join("/") + "/ kg") { earlier.push(line.at) }
      if not earlier.is_empty() { rates.push(Rate { line: line.at, piece, unit, earlier }) }
    }
  }

  rates
}

fn has_price(text: Str) -> Bool { not describe(text).prices.is_empty() }

// Rewrites each rate in the style of "$72 / kg", which can only be a unit price.
pub fn as_unit_prices(take lines: List<Line>, rates: [Rate]) -> List<Line> {
  claim every line in result { (old lines).any(seen => seen.at == line.at) }

  for edit line in lines {
    for rate in rates {
      if rate.line == line.at { line.text = without_count(line.text, rate.piece) }
    }
  }

  lines
}

fn without_count(text: Str, piece: Int) -> Text {
  var pieces = text.split('/').list()
  pieces[piece] = pieces[piece].trim_start().trim_prefix("1").trim_prefix("-")
  pieces.join("/")
}
