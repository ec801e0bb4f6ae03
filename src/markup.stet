// Splits HTML and XML into tags and text, with Python's html.parser and xml.etree.ElementTree.
// markup.py answers the port. It knows nothing about coffee, and builds no tree.

// Both count from 1, and a column counts characters.
pub data Position { line: Int, column: Int }

pub data Tag { name: Text, attributes: Map<Text, Text> }
pub type Event = start(Tag, Position) | text(Text, Position) | end(Text)
pub data Malformed { message: Text }

pub port Markup {
  html_events(source: [u8]) readonly -> List<Event> fails Malformed

  // A name in a namespace is given as {namespace}name.
  xml_events(source: [u8]) readonly -> List<Event> fails Malformed
}
