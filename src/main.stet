// coffee-check FEED PAGE...
//
// Exits with 0 if all is well, with 1 if the report needs attention, and with 2 if it couldn't be
// made.
import cli
import io
import system
import ./feed
import ./markup { Malformed }
import ./page { Page }
import ./report { Report }

// Compares the prices and availability on product pages, in their microdata and JSON-LD, and in a
// shopping feed.
data Options {
  feed: cli.File,  // the feed, in RSS or Atom
  pages: Pages,    // a saved product page, or a folder of them
  strict: Bool,    // also fail if a feed item isn't found in its page, or an expected source
}

type Pages = List<cli.File> where it.size > 0

Options is cli.Cli { feed as "FEED", pages as "PAGE" }

type BadInput { file: Text, message: Text }

// Returns each page's path by the name that the report gives it.
fn find_pages(operands: [cli.File]) -> Map<Text, Path> {
  var paths = Map<Text, Path>()
  for operand in operands {
    name = operand.text().trim_prefix("./").trim_suffix("/")
    if io.stat(operand.path())?.kind != :folder {
      paths[name] = operand.path()
      continue
    }

    entries = io.walk(operand.path(), _ => true).filter(is_page)
    if entries.is_empty() {
      fail BadInput { file: operand.text(), message: "there's no HTML file here" }
    }

    for entry in entries {
      paths["{operand.text().trim_suffix("/")}/{entry.name}".trim_prefix("./")] = entry.path
    }
  }

  paths
}

fn is_page(entry: io.WalkEntry) -> Bool {
  entry.stat.kind != :folder and entry.name.lower_ascii().cut_last('.').1 is some("html" | "htm")
}

fn make_report(options: Options) -> Report {
  // The report is of the whole feed, and of a page for each file that was found.
  claim if succeeds {
    last Report.new returned report and identical(report, result)
  }

  claim before Report.new(items, pages) {
    (last feed.read returned read_items and identical(read_items, items))
      and (last find_pages returned paths and pages.size == paths.size)
      and every page.read returned each { pages.any(one => identical(one, each)) }
  }

  feed_file = options.feed.text()
  items = feed.read(feed_file, io.read(options.feed.path()), Clock.now()) catch Malformed(e) {
    fail BadInput { file: feed_file, message: e.message }
  }

  var pages = List<Page>()
  for file, path in find_pages(options.pages) {
    pages.push(page.read(file, io.read(path)) catch Malformed(e) {
      fail BadInput { file, message: e.message }
    })
  }

  Report(items, pages)
}

fn give_up(message: Str) -> u8 {
  io.report(2, "coffee-check: {system.unquoted_line(message)}")
}

fn main() -> u8 {
  claim cli.read<Options> called

  // Unless it gives up, it prints the whole report, and the exit code says whether that passes.
  claim not cli.read<Options> returned _
    or result == 2
    or (last cli.read<Options> returned given
      and last make_report returned report
      and io.printed() == report.render().bytes
      and result == if report.passes(given.strict) { 0 } else { 1 })

  // It doesn't give up on a report that it has written.
  claim if io.write_stdout returned _ { result != 2 }

  options = cli.read<Options>("coffee-check") catch e { return cli.report(e) }
  findings = make_report(options) catch e {
    return match e {
      BadInput(bad) => give_up("{bad.file}: {bad.message}")
      io.Error(error) => give_up("{error.unquoted()}")
    }
  }

  io.write_stdout(findings.render()) catch e { return give_up("the report is incomplete: {e}") }
  if findings.passes(options.strict) { 0 } else { 1 }
}
