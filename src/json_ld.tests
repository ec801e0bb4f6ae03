import ./samples { script }

fn graph_of(source: Str) -> JsonLd { JsonLd(Document.from_html(source)) }

// Follows properties from the first object.
fn texts(source: Str, path: [Str]) -> List<Text> {
  graph = graph_of(source)
  var found: List<Int> = [graph.tops[0]]
  for property in path { found = found.flat_map(at => graph.values_of(at, property)) }
  found.map(at => graph.text_of(at))
}

test "a script is read by its type, in the head or the body" {
  kind = each("application/ld+json", " Application/LD+JSON; charset=utf-8")
  tag = "<script type='{kind}'>[\{}, \{}]</script>"
  graph = graph_of("<head>{tag}</head><script type=application/json>\{}</script><p>{tag}")
  expect graph.tops.size == 4 and graph.unreadable.is_empty()
}

test "a script that isn't valid JSON doesn't stop the next from being read" {
  broken = each("", " ", `{'a': 1,}`, `{'a': NaN}`, `{} {}`, `{'a': 'b'c'}`, `// a {}`, "['\n']")
  graph = graph_of(script(broken) + script(`{'a': 1}`))
  expect graph.unreadable == [1] and graph.tops.map(top => graph.text(top, "a")) == ["1"]
}

test "a number is read exactly, and a list or a repeated name gives several values" {
  source = script(`{'a': [18.10, 1.8e1, [9007199254740993.01], null, ' x '], 'a': true}`)
  expect texts(source, ["a"]) == ["18.1", "18", "9007199254740993.01", "x", "true"]
}

test "a reference stands for the object with its id, in any script" {
  reference = each(`{'@id': 'b'}`, `{'@id': 'b', '@type': 'Offer'}`)
  source = script("\{'a': [{reference}, {reference}]}") + script(`{'x': {'@id': 'b', 'n': 1}}`)
  expect texts(source, ["a", "n"]) == ["1"]
}

test "an id that two scripts use means the object in the reference's own" {
  source = script(`[{'a': {'@id': 'b'}}, {'@id': 'b', 'n': 1}]`) + script(`{'@id': 'b', 'n': 2}`)
  expect texts(source, ["a", "n"]) == ["1"]
}

test "a reference that loops or leads nowhere gives nothing" {
  expect texts(script(`[{'@id': 'a', 'a': [{'@id': 'a'}, {'@id': 'b'}]}, {'@id': 'b'}]`), ["a"])
    == []
}

test "an object is at its brace, whatever the strings before it hold" (strings: List<Text>) {
  for string in strings + [`{`, `\`, `"{`, `\"{`, "é€😀"] {
    quoted = json.quote(string).replace("<", `\u003c`)
    before = "\t{quoted}: [{quoted}, "
    graph = graph_of("<p>\né<script type=application/ld+json> \{\r\n{before}\{}]}</script>")
    expect graph.values.filter(value => value.is_object).map(value => value.position)
      == [Position { line: 2, column: 36 }, Position { line: 3, column: before.char_count() + 1 }]
  }
}

test "JSON that's nested too deeply is unreadable, and not a crash" {
  (depth, unreadable) = each((10_000, 0), (10_001, 1))
  nested = "{`{'a':`.repeat(depth)}1{"}".repeat(depth)}"
  expect graph_of(script(nested)).unreadable.size == unreadable
}
