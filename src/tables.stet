// Works out which rows and columns each cell of an HTML table covers.
import ./description { describe }
import ./document { Document, Node }

// A run of rows or columns, not including `end`.
pub data Span { start: Int, end: Int }

pub fn Span.overlaps(self, other: Span) -> Bool { @start < other.end and other.start < @end }

pub data Cell { at: Int, rows: Span, columns: Span, is_in_header: Bool }

pub fn is_table(node: Node) -> Bool { node.name == "table" }
pub fn is_cell(node: Node) -> Bool { node.name is "td" | "th" }

pub fn cells_in_row(html: Document, row: Int) -> List<Int> {
  html.children(row).filter(at => is_cell(html.nodes[at]))
}

pub fn cells_of(html: Document, element: Int) -> List<Cell> {
  rows = html.children(element)
    .flat_map(child => html.children(child) + [child])
    .filter(at => html.nodes[at].name == "tr")
  var cells = List<Cell>()
  for row, row_node in rows {
    from_above = cells.filter(cell => cell.rows.end > row).map(cell => cell.columns)
    members = cells_in_row(html, row_node)

    // A first row of plain cells may be a header, or else a variant that has no price just now.
    is_in_header = (row == 0
        and members is [corner, ..]
        and not describe(html.text_in(corner)).names_variant())
      or html.nodes[html.nodes[row_node].parent].name == "thead"
      or members.all(at => html.nodes[at].name == "th" or html.text_in(at).is_empty())
    var column = 0
    for at in members {
      while from_above.first_where(span => span.start <= column < span.end) is some(taken) {
        column = taken.end
      }

      columns = Span { start: column, end: column + span_of(html.nodes[at], "colspan") }
      covered = Span { start: row, end: row + span_of(html.nodes[at], "rowspan") }
      cells.push(Cell { at, rows: covered, columns, is_in_header })
      column = columns.end
    }
  }

  cells
}

// As in a browser, a span that makes no sense is 1.
fn span_of(cell: Node, attribute: Str) -> Int {
  if cell.attribute(attribute).to_int() is some(span) and 1 <= span <= max_span { span } else { 1 }
}

const max_span = 65_534  // This limit comes from the HTML standard.
