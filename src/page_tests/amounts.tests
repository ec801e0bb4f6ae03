// Unit prices, and thousands.
import ../samples { kenya, meta, microdata_item }
import ./helpers { on_page, read_page }

test "a unit price after a bag's changes nothing, wherever that bag's size is given" {
  rate = each("$72.00 / 1 kg", "($32.66/1lb)", "72 USD / 1 Kilo", "$72 / 1 kg, $33 / 1 lb")
  for layout in [
    "<p>250g $18 _</p><p>$55 / 1 kg</p>",
    "<p>$18 / 250g <small>_</small></p>",
    "<select><option>250g $18 _<option>2 x 1kg $100 _</select>",
    "<ul><li>250g $18<br>_<li>$55 / 1 kg</ul>",
    "<ul><li><h3>250g</h3><p>$18</p><p>Sold out</p><div><p>_</div><li>1kg $55</ul>",
    "<h2>250g</h2><p>$18 _</p><h2>1kg</h2><p>$55 / 1 kg</p>",
    "<table><tr><td>250g<td>$18<br>_<tr><td>1kg<td>$55 / 1 kg</table>",
    "<table><tr><th><th>250g<th>500g<tr><td>Once<td>$18 _<td>$32<p>_</table>",
    "<p>$18 _</p><select><option>250g<option>1kg</select>",
    "<p>250g $18</p><ul><li><a href=/peru>Peru</a> 500g $30 _</ul>",
  ] {
    body = layout.replace("_", rate)
    expect (body, on_page(body)) == (body, on_page(layout.replace("_", "")))
  }
}

test "any other amount per 1 kg is that bag's price" {
  layout = each(
    "<p>250g $18</p><p>_</p>",
    "<p>250g $18<br>_</p>",
    "<ul><li>_<br>250g $18</ul>",
    "<ul><li>Whole bean<ul><li>250g $18<li>_</ul></ul>",
    "<table><tr><td>250g $18<td>_</table>",
    "<ul><li>2.2 lb $55<br>_ monthly</ul>",
    "<table><tr><td>1kg<td>$55<br>_ monthly<tr><td>250g<td>$18 ($72 / 1 kg)</table>",
    "<ul><li>250g was $18<br>_</ul>",
    "<p>_ ($23 / 1 lb)</p>",
  )
  found = on_page(layout.replace("_", "$50 / 1 kg"))
  expect found.any(offer => offer.starts_with("1 kg") and offer.ends_with("$50.00"))
  expect found == on_page(layout.replace("_", "1 kg $50"))
}

test "a price is the same however its thousands are separated" {
  gap = each("'", "’", "&nbsp;", "&#x202f;", " ")
  amount = each("1_250", "12_050,50", "120_000", "1_250_000.50")
  trailing = [
    "1kg # kr",
    "1kg <b>#</b> <b>kr</b>",
    "#€ 1kg",
    "# SEK / 1kg",
    "5kg # kr # kr/kg",
    "1kg $# USD",
  ]
  leading = ["1kg CHF #", "1kg CHF#", "<b>$</b><b>#</b> 500 g", "5kg $# ($# / 1 kg)"]
  for pattern in if gap == " " { trailing[..] } else { trailing[..] + leading[..] } {
    line = "<p>" + pattern.replace("#", amount)
    expected = on_page(line.replace("_", ""))
    expect expected is [offer] and offer.contains(amount.replace("_", "").replace(",", "."))
    expect (line, on_page(line.replace("_", gap))) == (line, expected)
  }

  written = amount.replace("_", gap) + if gap == " " { " kr" } else { "" }
  for price in [meta("price", written.replace("'", "&#39;")), "<b itemprop=price>{written}</b>"] {
    page = read_page(kenya([microdata_item("offers", "Offer", [meta("sku", "K1"), price])]))
    stated = page.offers.last()?.price else panic("the microdata has a price")
    expect "{stated.amount}".starts_with(amount.replace("_", "").replace(",", "."))
  }
}
