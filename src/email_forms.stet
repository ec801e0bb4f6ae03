// Reads a form that asks for an email address. Its "Subscribe" says nothing about the prices near
// it, but its "Sold out" does.
part of lines

// A form with a digit in it may have a size or a price, and is read like any other element.
fn is_email_form(html: Document, at: Int) -> Bool {
  html.nodes[at].name == "form"
    and html.nodes[at..html.nodes[at].end].any(node => node.attribute("type") == "email")
    and not html.text_in(at).bytes.any(byte => byte.is_digit())
}

// Returns the lines that say "Sold out", with those that could say what is. It returns none if the
// page is to be read as though the form weren't there.
fn read_email_form(html: Document, choices: Choices, form: Int) -> List<Line>? {
  claim if result is some(lines) { are_written_in(lines, html) }

  if not says_sold_out(html.spaced_text_in(form)) { return none }

  lines = lines_between(html, choices, form + 1, html.nodes[form].end)
  if not lines.any(line => says_sold_out(line.text)) { return [] }

  lines.filter(line => says_sold_out(line.text) or may_name_offer(html, line))
}

// "Notify me when back in stock" only hints at that, and a theme may show it for any bag.
fn says_sold_out(text: Str) -> Bool { describe(as_statement(text)).stock.may_be(:out_of_stock) }

// Beside an email field, "Subscribe" is to a mailing list unless it's to save money.
fn may_name_offer(html: Document, line: Line) -> Bool {
  terms = terms_in(line.text)
  (html.nodes[line.block].heading_level() is not none or describe(line.text).is_label())
    and (terms.has(:filler("save")) or not terms.has(:subscribe))
}
