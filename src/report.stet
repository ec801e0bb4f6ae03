// Writes an audit's findings for the shop manager.
import printf
import unicode
import ./audit { Audit, Outcome, Reason, audit }
import ./comparison { Comparison, Field, has_difference }
import ./description { Description }
import ./feed { Item }
import ./offer { Location, Offer, Price, Problem, Source, are_different_prices }
import ./page { Page }
import ./ranges { Quote, RangeCheck, check_ranges }

// Each entry is one finding, ready to print.
pub type Report {
  item_count: Int,
  titles: Titles,
  in_use: SourcesInUse,
  has_every_item: Bool,  // Whether each feed item was found in every source that's expected.
  disagreements: List<Text> = [],
  unmatched: List<Text> = [],
  problems: List<Text> = [],
  gaps: List<Text> = [],
}

// Each page's, by its file.
type Titles = Map<Text, Text>

// Each page's file, with each source that has an offer there.
type SourcesInUse = Set<(Text, Source)>

pub fn Report.new(items: [Item], pages: [Page]) -> Report {
  claim is_use_of(result.in_use, pages)

  // Every disagreement, unmatched item, problem and missing source has an entry.
  claim every at, outcome in audit(items, pages).outcomes { result.covers(outcome, items[at]) }
  claim every comparison in audit(items, pages).outside_feed { result.tells_of(comparison, "") }
  claim every problem in problems_in(audit(items, pages), items, pages) {
    result.problems.has(explain_problem(problem))
  }

  // So does each end of a range that differs, and each range that can't be compared.
  claim every check in check_ranges(items, audit(items, pages).outcomes, pages) {
    result.tells_of_range(check)
  }

  // Any of those but a missing source fails the run, and nothing else does.
  claim result.passes(is_strict: false)
    == (is_all_well(audit(items, pages), items, pages)
      and check_ranges(items, audit(items, pages).outcomes, pages).all(check => is_right(check)))

  // A strict run also needs each feed item to have been compared with every expected source.
  claim result.passes(is_strict: true)
    == (result.passes(is_strict: false)
      and audit(items, pages).outcomes.all(outcome => is_fully_compared(outcome, result.in_use)))

  found = audit(items, pages)
  problems = items.flat_map(item => item.problems)
    + pages.flat_map(page => page.problems)
    + copy found.uncompared
  in_use = sources_in_use(pages)
  var report = Report {
    item_count: items.size,
    titles: Map.of(pages, page => (page.file, page.title)),
    has_every_item: found.outcomes.all(outcome => is_found_in_all(outcome, in_use)),
    in_use,
    problems: problems.map(problem => explain_problem(problem)),
  }

  for at, outcome in found.outcomes {
    invariant every done in 0..at { report.covers(found.outcomes[done], items[done]) }
    invariant (report.disagreements.is_empty() and report.unmatched.is_empty())
      == found.outcomes[..at].all(done => is_settled(done))

    match outcome {
      :matched(comparison) => report.add(comparison, items[at].id)
      :unmatched(reason) => report.unmatched.push(explain_unmatched(items[at], reason))
    }
  }

  for at, comparison in found.outside_feed {
    invariant every done, outcome in found.outcomes { report.covers(outcome, items[done]) }
    invariant every done in found.outside_feed[..at] { report.tells_of(done, "") }
    invariant (report.disagreements.is_empty() and report.unmatched.is_empty())
      == (found.outcomes.all(done => is_settled(done))
        and found.outside_feed[..at].all(done => agrees(done)))

    report.add(comparison, "")
  }

  report.add_ranges(check_ranges(items, found.outcomes, pages))
  prove report.has_every_item
    == found.outcomes.all(outcome => is_fully_compared(outcome, report.in_use))
  report
}

fn sources_in_use(pages: [Page]) -> SourcesInUse {
  claim is_use_of(result, pages)

  Set.of(pages.flat_map(page => page.offers.map(offer => (offer.location.file, offer.source))))
}

spec fn is_use_of(in_use: SourcesInUse, pages: [Page]) -> Bool {
  every file: Text {
    every source: Source {
      in_use.has((file, source)) == any page in pages {
        any offer in page.offers { offer.location.file == file and offer.source == source }
      }
    }
  }
}

fn is_found_in_all(outcome: Outcome, in_use: SourcesInUse) -> Bool {
  claim result == is_fully_compared(outcome, in_use)

  outcome is :matched(comparison) and missing_sources(comparison, in_use).is_empty()
}

fn missing_sources(comparison: Comparison, in_use: SourcesInUse) -> List<Source> {
  claim every source: Source { result.has(source) == is_missing(source, comparison, in_use) }

  var embedded = [Source.microdata, :json_ld].filter(source => {
    comparison.offers.any(
      offer => offer.source != :feed and in_use.has((offer.location.file, source))
    )
  })

  if embedded.is_empty() { embedded.push(:microdata) }
  Source.all.filter(source => {
    (source is :page | :feed or embedded.has(source)) and not comparison.has_source(source)
  })
}

// JSON-LD is expected of a page that has an offer in it, and microdata unless only JSON-LD has one.
spec fn is_missing(source: Source, comparison: Comparison, in_use: SourcesInUse) -> Bool {
  has_json_ld = is_used_by_page(:json_ld, comparison, in_use)
  has_microdata = is_used_by_page(:microdata, comparison, in_use)
  comparison.offers.all(offer => offer.source != source) and match source {
    :page | :feed => true
    :microdata => has_microdata or not has_json_ld
    :json_ld => has_json_ld
  }
}

spec fn is_used_by_page(source: Source, comparison: Comparison, in_use: SourcesInUse) -> Bool {
  any offer in comparison.offers {
    offer.source != :feed and in_use.has((offer.location.file, source))
  }
}

spec fn Report.covers(self, outcome: Outcome, item: Item) -> Bool {
  match outcome {
    :matched(comparison) => @tells_of(comparison, item.id)
    :unmatched(reason) => @unmatched.has(explain_unmatched(item, reason))
  }
}

spec fn Report.tells_of(self, comparison: Comparison, item_id: Str) -> Bool {
  has_every_source = every source: Source { not is_missing(source, comparison, @in_use) }
  (has_every_source or @gaps.has(explain_gap(@titles, comparison, @in_use)))
    and every field: Field {
      if has_difference(comparison, field) {
        @disagreements.has(explain_disagreement(@titles, comparison, field, item_id))
      }
    }
}

spec fn Report.tells_of_range(self, check: RangeCheck) -> Bool {
  found = check.extremes else return @problems.has(explain_uncompared(check.location))
  @tells_of_end("low", check.location, check.ends.low, found.cheapest)
    and @tells_of_end("high", check.location, check.ends.high, found.dearest)
}

spec fn Report.tells_of_end(
  self,
  end: Str,
  location: Location,
  shown: Price,
  quote: Quote,
) -> Bool {
  not are_different_prices(shown, quote.price)
    or @disagreements.has(explain_end(@titles, end, location, shown, quote))
}

spec fn is_right(check: RangeCheck) -> Bool {
  check.extremes is some(found) and found.are_ends(check.ends)
}

spec fn problems_in(found: Audit, items: [Item], pages: [Page]) -> [Problem] {
  items.flat_map(item => item.problems) + pages.flat_map(page => page.problems) + found.uncompared
}

spec fn is_all_well(found: Audit, items: [Item], pages: [Page]) -> Bool {
  found.outcomes.all(outcome => is_settled(outcome))
    and found.outside_feed.all(comparison => agrees(comparison))
    and found.uncompared.is_empty()
    and items.all(item => item.problems.is_empty())
    and pages.all(page => page.problems.is_empty())
}

spec fn is_settled(outcome: Outcome) -> Bool {
  outcome is :matched(comparison) and agrees(comparison)
}

spec fn is_fully_compared(outcome: Outcome, in_use: SourcesInUse) -> Bool {
  outcome is :matched(comparison)
    and every source: Source { not is_missing(source, comparison, in_use) }
}

spec fn agrees(comparison: Comparison) -> Bool {
  not (has_difference(comparison, :price) or has_difference(comparison, :availability))
}

// A variant that a source leaves out is worth knowing about, but may be deliberate. A strict run
// allows that only of the feed.
pub fn Report.passes(self, is_strict: Bool) -> Bool {
  is_clean = @disagreements.is_empty() and @unmatched.is_empty() and @problems.is_empty()
  is_clean and (@has_every_item or not is_strict)
}

pub fn Report.render(self) -> Text {
  // Every entry is in the text, whole.
  claim every entry in @disagreements + @unmatched + @problems + @gaps { result.contains(entry) }

  parts = [
    section("Disagreements", @disagreements),
    section("Unmatched feed items", @unmatched),
    section("Not compared", @problems),
    section("Not in every source", @gaps),
    @summary(),
  ]

  parts.join("")
}

fn section(heading: Str, entries: [Text]) -> Text {
  claim every entry in entries { result.contains(entry) }

  if entries.is_empty() { return "" }

  top = "{heading}\n{"-".repeat(heading.size)}\n"
  body = entries.join("")

  top + body + "\n"
}

fn Report.summary(self) -> Text {
  matched = @item_count - @unmatched.size
  "{@titles.size.with_noun("page", "pages")}, "
    + "{@item_count.with_noun("feed item", "feed items")} "
    + "({matched.with_commas()} matched, {@unmatched.size.with_commas()} unmatched), "
    + "{@disagreements.size.with_noun("disagreement", "disagreements")}\n"
}

fn Report.add(edit self, comparison: Comparison, item_id: Str) {
  claim @tells_of(comparison, item_id)
  claim every entry in old @disagreements { @disagreements.has(entry) }
  claim every entry in old @gaps { @gaps.has(entry) }
  claim @disagreements.is_empty() == ((old @disagreements).is_empty() and agrees(comparison))

  for field in Field.all {
    if comparison.disagrees_on(field) {
      @disagreements.push(explain_disagreement(@titles, comparison, field, item_id))
    }
  }

  if not missing_sources(comparison, @in_use).is_empty() {
    @gaps.push(explain_gap(@titles, comparison, @in_use))
  }
}

fn Report.add_ranges(edit self, checks: [RangeCheck]) {
  claim every check in checks { @tells_of_range(check) }
  claim every entry in old @disagreements { @disagreements.has(entry) }
  claim every entry in old @problems { @problems.has(entry) }
  claim (@disagreements.is_empty() and @problems.is_empty())
    == ((old @disagreements).is_empty()
      and (old @problems).is_empty()
      and checks.all(check => is_right(check)))

  for check in checks {
    found = check.extremes else {
      @problems.push(explain_uncompared(check.location))
      continue
    }

    @add_end("low", check.location, check.ends.low, found.cheapest)
    @add_end("high", check.location, check.ends.high, found.dearest)
  }
}

fn Report.add_end(edit self, end: Str, location: Location, shown: Price, quote: Quote) {
  if not shown.agrees_with(quote.price) {
    @disagreements.push(explain_end(@titles, end, location, shown, quote))
  }
}

fn explain_uncompared(range: Location) -> Text {
  explain_problem(Problem {
    location: range,
    message: "this price range can't be compared with the feed",
  })
}

fn explain_end(titles: Titles, end: Str, location: Location, shown: Price, quote: Quote) -> Text {
  line("{coffee_at(titles, location)} (price range): the {end} end differs from the feed")
    + indented([
      row(:page, "{shown}", "{location}"),
      row(:feed, "{quote.price}", with_item(quote.location, quote.id)),
    ])
}

fn with_item(location: Location, item_id: Str) -> Text {
  if item_id.is_empty() { "{location}" } else { "{location} (item {item_id})" }
}

fn explain_gap(titles: Titles, comparison: Comparison, in_use: SourcesInUse) -> Text {
  missing = missing_sources(comparison, in_use).map(source => "the {source.label}")
  sources = if missing is [first, second, third] {
    "{first}, {second} or {third}"
  } else {
    missing.join(" or ")
  }

  line("{subject_of(titles, comparison)}: not found in {sources}")
}

fn explain_disagreement(
  titles: Titles,
  comparison: Comparison,
  field: Field,
  item_id: Str,
) -> Text {
  lone = if comparison.lone_source(field) is some(source) {
    "the {source.label}"
  } else {
    "no source"
  }

  rows = comparison.offers.sorted_by(offer => Int(offer.source)).map(offer => {
    id = if offer.source == :feed { item_id } else { "" }
    row(offer.source, value_of(offer, field) else "not stated", with_item(offer.location, id))
  })

  line("{subject_of(titles, comparison)}: {field.name} differs, and {lone} stands alone")
    + indented(rows)
}

// Names the coffee and the variant, with every detail that any of the offers gives.
fn subject_of(titles: Titles, comparison: Comparison) -> Text {
  on_page = comparison.offers.first_where(offer => offer.source != :feed)
    else panic("a feed item by itself is unmatched")

  var known = Description {}
  for offer in comparison.offers {
    if offer.variant.bag is some(bag) { known.bags.push_unique(bag) }
    if offer.variant.grind is some(grind) { known.grinds.push_unique(grind) }
    known.terms.push_unique(offer.variant.terms)
  }

  "{coffee_at(titles, on_page.location)} ({known.variant()})"
}

fn coffee_at(titles: Titles, location: Location) -> Text {
  title = titles.get(location.file) else panic("the location is in one of the pages")
  if title.is_empty() { location.file } else { title }
}

fn value_of(offer: Offer, field: Field) -> Text? {
  match field {
    :price => "{try offer.price}"
    :availability => (try offer.availability).label
  }
}

fn explain_unmatched(item: Item, reason: Reason) -> Text {
  subject = "{item.offer.location}: item {item.id} \"{item.title}\""
  match reason {
    :no_page => line("{subject}: no page has its code, link or name")
    :no_variant(files) => line("{subject}: nothing in {files.join(" or ")} is {item.offer.variant}")
    :code_of_other_size(offers) =>
      line("{subject}: its code is another size's") + list_variants(offers)
    :several_variants(offers) => line("{subject}: it could be any of these") + list_variants(offers)
  }
}

fn explain_problem(problem: Problem) -> Text { line("{problem.location}: {problem.message}") }

fn list_variants(offers: [Offer]) -> Text {
  indented(offers.map(offer => row(offer.source, "{offer.variant}", "{offer.location}")))
}

// Titles and file names come from outside, and mustn't be able to control a terminal.
fn line(text: Str) -> Text { "{printf.replace_control_chars(text)}\n" }

fn row(source: Source, value: Str, location: Str) -> List<Text> {
  [source.label, value, location].map(cell => printf.replace_control_chars(cell))
}

fn indented(rows: [List<Text>]) -> Text {
  unicode.format_table(rows, [:left, :left, :left]).lines().map(text => "  {text}\n").join("")
}
