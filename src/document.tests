// These tests call the real Python parsers.
import ./markup { Malformed }

// Writes the tree below a node, as in "ul(li(a) li(b))".
fn Document.outline(self, at: Int = root) -> Text {
  @children(at)
    .map(child => {
      node = @nodes[child]
      if node.name == "#text" { node.text } else { "{node.name}({@outline(child)})" }
    })
    .join(" ")
}

fn html(source: [u8]) -> Text { Document.from_html(source).outline() }

test "end tags may be left out, as HTML allows" {
  expect html("<ul><li>a<ul><li>b</ul><li><p>c<li>d</ul>") == "ul(li(a ul(li(b))) li(p(c)) li(d))"
  expect html("<table><tr><th>a<td>b<tr><td>c</table>") == "table(tr(th(a) td(b)) tr(td(c)))"
  expect html("<optgroup><option>a<optgroup><option>b") == "optgroup(option(a)) optgroup(option(b))"
  expect html("<head><meta><p>a<br>b<div>c") == "head(meta()) p(a br() b) div(c)"
}

test "a stray end tag is ignored" { expect html("<div>a</span>b</div></div>c") == "div(a b) c" }

test "entities and declared encodings are decoded" {
  expect html("&pound;9 &amp; &#8364;9") == "£9 & €9"
  expect html(concat(["<meta charset=ISO-8859-1>", [0xa3, 0x80]])) == "meta() £€"
  expect html([0xff, 0xfe, 0xa3, 0]) == "£"
  latin = concat([`<?xml version="1.0" encoding="ISO-8859-1"?><a>`, [0xa3], "</a>"])
  expect Document.from_xml(latin).outline() == "a(£)"
}

test "text that can't be decoded is refused" {
  expect html([0xa3]) fails Malformed { message: "the text isn't valid utf-8" }
  expect html("<meta charset=runes>") fails Malformed { .. }
  expect html("<meta charset=utf-7>+2AA-") fails Malformed { .. }
}

test "nodes know where they are" {
  page = Document.from_html("é<p>\n  a</p>")
  expect page.nodes[2].position == Position { line: 1, column: 2 }
  expect page.nodes[3].position == Position { line: 2, column: 3 }

  feed = Document.from_xml("<a><!-- <<< -->\r\n é<b\n/></a>")
  expect feed.nodes.first_where(node => node.name == "b")?.position
    == Position { line: 2, column: 3 }
}

test "XML keeps namespaces and CDATA" {
  feed = Document.from_xml(`<g:a xmlns:g="urn:g"><![CDATA[ 1 <  2]]></g:a>`)
  expect feed.nodes[1].name == `{urn:g}a` and feed.text_in(root) == "1 < 2"
}

test "XML that's broken, or that asks for another file, is refused" {
  source = each("", "<a>", "<a></b>", `<!DOCTYPE a [<!ENTITY x SYSTEM "other.xml">]><a>&x;</a>`)
  expect Document.from_xml(source) fails Malformed { .. }
}

type Name = div | p | li | td | tr | br
type Piece = start(Name) | end(Name) | text

test "any jumble of tags makes a tree that keeps all the text" (pieces: List<Piece>) {
  source = pieces.map(piece => match piece {
    :start(tag) => "<{tag.name}>"
    :end(tag) => "</{tag.name}>"
    :text => "x"
  })

  page = Document.from_html(source.join(""))
  expect page.text_in(root).size == pieces.count(piece => piece is :text)
  for at, node in page.nodes {
    expect page.contains(node.parent, at) and node.end <= page.nodes[node.parent].end
  }
}

test "the next cell ends a b that's left open" {
  expect html("<tr><td><b>a<td>b") == "tr(td(b(a)) td(b))"
}

test "no inline element that's left open keeps an item from ending" {
  (first, next) = each(("<li>", "<li>"), ("<dt>", "<dd>"), ("<th>", "<td>"), ("<tr><td>", "<tr>"))
  (open, close) =
    each(("<a>", "</a>"), ("<span><em>", "</em></span>"), ("<p><strong>", "</strong>"))
  expect html("{first}{open}a{next}b") == html("{first}{open}a{close}{next}b")
}

test "an encoding in a comment isn't the page's" {
  expect html("<!-- <meta charset=iso-8859-1> -->€") == "€"
}

test "UTF-8 stays UTF-8 under a declaration that a browser wouldn't follow" {
  head = each(
    "<meta charset=utf-16>",
    "<meta charset=UTF-16BE>",
    "<!--\n<meta http-equiv=Content-Type content='text/html; charset=koi8-r'>\n-->",
    "<!-- a --><meta charset=utf-8><!-- b --><meta charset=latin1>",
  )
  expect Document.from_html("{head}€9").text_in(root) == "€9"
}
