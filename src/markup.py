"""The Python side of markup.stet."""
import codecs
import re
from html.parser import HTMLParser
from xml.etree import ElementTree

from stet import Event, Malformed, Position, Tag

COMMENT = re.compile(rb"<!--.*?(?:-->|\Z)", re.DOTALL)
HTML_CHARSET = re.compile(rb"""<meta[^<>]+charset\s*=\s*["']?([\w-]+)""", re.IGNORECASE)
XML_ENCODING = re.compile(rb"""\A<\?xml[^>]+encoding\s*=\s*["']([\w-]+)""")


def decode(source, declaration):
    """Decodes by the byte-order mark, or else the declared encoding, or else as UTF-8."""
    if source.startswith(codecs.BOM_UTF8):
        encoding = "utf-8-sig"
    elif source.startswith((codecs.BOM_UTF16_LE, codecs.BOM_UTF16_BE)):
        encoding = "utf-16"
    elif declared := declaration.search(COMMENT.sub(b"", source)):
        encoding = declared[1].decode("ascii")
        if encoding.lower().startswith("utf-16"):  # It can't be, since it was just read as ASCII.
            encoding = "utf-8"
    else:
        encoding = "utf-8"

    try:
        # Browsers read Latin-1 as Windows-1252, which adds the euro sign.
        if codecs.lookup(encoding).name == "iso8859-1":
            encoding = "windows-1252"
        text = source.decode(encoding)
        text.encode("utf-8")  # UTF-7 and the like can hold half a surrogate pair, which isn't text.
    except LookupError:
        raise Malformed(f"there's no text encoding named {encoding}")
    except UnicodeError:
        raise Malformed(f"the text isn't valid {encoding}")
    return text.replace("\r\n", "\n").replace("\r", "\n")


class HtmlEvents(HTMLParser):
    def __init__(self):
        super().__init__(convert_charrefs=True)
        self.events = []

    def position(self):
        line, offset = self.getpos()
        return Position(line, offset + 1)

    def handle_starttag(self, tag, attrs):
        # The first of two attributes with the same name wins.
        attributes = {name: value or "" for name, value in reversed(attrs)}
        self.events.append(Event.start(Tag(tag, attributes), self.position()))

    def handle_endtag(self, tag):
        self.events.append(Event.end(tag))

    def handle_data(self, data):
        self.events.append(Event.text(data, self.position()))


def html_events(source):
    parser = HtmlEvents()
    try:
        parser.feed(decode(source, HTML_CHARSET))
        parser.close()
    except (AssertionError, ValueError) as error:
        # These are how html.parser rejects a bad <![ section and an endless character number.
        raise Malformed(f"the HTML can't be read at line {parser.position().line}: {error}")
    return parser.events


class XmlEvents:
    """A target for ElementTree's parser. Whoever feeds the parser keeps `position` up to date."""

    def __init__(self):
        self.events = []
        self.position = Position(1, 1)

    def advance(self, text):
        line, column = self.position
        _, newline, last_line = text.rpartition("\n")
        self.position = Position(line + text.count("\n"), (1 if newline else column) + len(last_line))

    def start(self, tag, attributes):
        self.events.append(Event.start(Tag(tag, attributes), self.position))

    def end(self, tag):
        self.events.append(Event.end(tag))

    def data(self, text):
        self.events.append(Event.text(text, self.position))


def xml_events(source):
    target = XmlEvents()
    parser = ElementTree.XMLParser(target=target)
    try:
        # ElementTree doesn't say where an element is, so it's fed one tag at a time.
        for piece in re.split("(?=<)", decode(source, XML_ENCODING)):
            parser.feed(piece)
            if hasattr(parser, "flush"):  # Newer versions of Expat may wait for more input.
                parser.flush()
            target.advance(piece)
        parser.close()
    except ElementTree.ParseError as error:
        raise Malformed(f"the XML can't be read: {error}")
    return target.events
