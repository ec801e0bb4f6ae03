// Writes an audit's findings for the shop manager.
import printf
import unicode
import ./audit { Reason, audit }
import ./comparison { Comparison, Field }
import ./description { Description }
import ./feed { Item }
import ./offer { Offer, Source }
import ./page { Page }

// Each entry is one finding, ready to print.
pub type Report {
  item_count: Int,
  titles: Map<Text, Text>,  // Each page's, by its file.
  disagreements: List<Text> = [],
  unmatched: List<Text> = [],
  problems: List<Text> = [],
  gaps: List<Text> = [],
}

pub fn Report.new(items: [Item], pages: [Page]) -> Report {
  found = audit(items, pages)
  var report = Report {
    item_count: items.size,
    titles: Map.of(pages, page => (page.file, page.title)),
  }

  for at, outcome in found.outcomes {
    match outcome {
      :matched(comparison) => report.add(comparison, items[at].id)
      :unmatched(reason) => report.unmatched.push(explain_unmatched(items[at], reason))
    }
  }

  for comparison in found.outside_feed { report.add(comparison, "") }
  for problem in items.flat_map(item => item.problems) + pages.flat_map(page => page.problems) {
    report.problems.push(line("{problem.location}: {problem.message}"))
  }

  report
}

// A variant that a source leaves out is worth knowing about, but may be deliberate.
pub fn Report.is_clean(self) -> Bool {
  @disagreements.is_empty() and @unmatched.is_empty() and @problems.is_empty()
}

pub fn Report.render(self) -> Text {
  matched = @item_count - @unmatched.size
  section("Disagreements", @disagreements)
    + section("Unmatched feed items", @unmatched)
    + section("Not compared", @problems)
    + section("Not in every source", @gaps)
    + "{@titles.size.with_noun("page", "pages")}, "
    + "{@item_count.with_noun("feed item", "feed items")} "
    + "({matched.with_commas()} matched, {@unmatched.size.with_commas()} unmatched), "
    + "{@disagreements.size.with_noun("disagreement", "disagreements")}\n"
}

fn section(heading: Str, entries: [Text]) -> Text {
  if entries.is_empty() {
    ""
  } else {
    "{heading}\n{"-".repeat(heading.size)}\n{entries.join("")}\n"
  }
}

fn Report.add(edit self, comparison: Comparison, item_id: Str) {
  subject = @subject_of(comparison)
  for field in Field.all {
    if not comparison.disagrees_on(field) { continue }

    lone = if comparison.lone_source(field) is some(source) {
      "the {source.name}"
    } else {
      "no source"
    }

    rows = comparison.offers.sorted_by(offer => Int(offer.source)).map(offer => {
      item = if offer.source == :feed and not item_id.is_empty() { " (item {item_id})" } else { "" }
      row(offer.source, value_of(offer, field) else "not stated", "{offer.location}{item}")
    })

    @disagreements.push(
      line("{subject}: {field.name} differs, and {lone} stands alone") + indented(rows)
    )
  }

  missing = Source.all.filter(source => not comparison.has_source(source))
  if not missing.is_empty() {
    @gaps.push(
      line("{subject}: not found in {missing.map(source => "the {source.name}").join(" or ")}")
    )
  }
}

// Names the coffee and the variant, with every detail that any of the offers gives.
fn Report.subject_of(self, comparison: Comparison) -> Text {
  on_page = comparison.offers.first_where(offer => offer.source != :feed)
    else panic("a feed item by itself is unmatched")
  title = @titles.get(on_page.location.file) else panic("the offer came from one of the pages")

  var known = Description {}
  for offer in comparison.offers {
    if offer.variant.bag is some(bag) { known.bags.push_unique(bag) }
    if offer.variant.grind is some(grind) { known.grinds.push_unique(grind) }
    known.terms.push_unique(offer.variant.terms)
  }

  "{if title.is_empty() { on_page.location.file } else { title }} ({known.variant()})"
}

fn value_of(offer: Offer, field: Field) -> Text? {
  match field {
    :price => "{try offer.price}"
    :availability => (try offer.availability).label
  }
}

fn explain_unmatched(item: Item, reason: Reason) -> Text {
  subject = "{item.offer.location}: item {item.id} \"{item.title}\""
  match reason {
    :no_page => line("{subject}: no page has its code, link or name")
    :no_variant(files) => line("{subject}: nothing in {files.join(" or ")} is {item.offer.variant}")
    :code_of_other_size(offers) =>
      line("{subject}: its code is another size's") + list_variants(offers)
    :several_variants(offers) => line("{subject}: it could be any of these") + list_variants(offers)
  }
}

fn list_variants(offers: [Offer]) -> Text {
  indented(offers.map(offer => row(offer.source, "{offer.variant}", "{offer.location}")))
}

// Titles and file names come from outside, and mustn't be able to control a terminal.
fn line(text: Str) -> Text { "{printf.replace_control_chars(text)}\n" }

fn row(source: Source, value: Str, location: Str) -> List<Text> {
  [source.name, value, location].map(cell => printf.replace_control_chars(cell))
}

fn indented(rows: [List<Text>]) -> Text {
  unicode.format_table(rows, [:left, :left, :left]).lines().map(text => "  {text}\n").join("")
}
