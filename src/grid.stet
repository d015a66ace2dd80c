// Reads a CSV file whose first row names its columns.
import csv
import unicode
import ./words

// A mistake in a sheet, a glossary or a drawer.
pub data Mistake { line: Int, message: Text }

// `headings` has the ways to write the column's heading, separated by bars.
pub data Column { headings: Str, is_required: Bool = false }

// `cells` has a trimmed cell for each column that was asked for, in that order.
pub data Row { line: Int, cells: List<Text> }

const note_headings = "note|notes|备注"

// Returns the rows under the headings, apart from blank ones. A column of notes is ignored, but
// any other unknown column is a mistake, since it's probably a misspelling.
pub fn read(text: Str, columns: [Column]) -> List<Row> {
  filled = filled_rows(text)
  header = filled.first() else fail Mistake { line: 1, message: "the file is empty" }
  places = find_columns(header, columns)

  var rows = List<Row>()
  for row in filled[1..] {
    for at, cell in row.cells {
      heading = header.cells.get(at) else ""
      if heading.is_empty() and not cell.is_empty() {
        fail Mistake { line: row.line, message: "\"{cell}\" is under no heading" }
      }
    }

    rows.push(Row { line: row.line, cells: places.map(place => cell_at(row, place)) })
  }

  rows
}

// An optional column may be missing, and a row may leave off its last cells.
fn cell_at(row: Row, place: Int?) -> Text {
  if place is some(at) and at < row.cells.size { row.cells[at] } else { "" }
}

// A quote has to close on its own line, or two ditto marks would swallow the rows between them.
fn filled_rows(text: Str) -> List<Row> {
  var reader = csv.line_reader(','), rows = List<Row>()
  reader.max_row_bytes = text.size + 1  // A row may be of any length.
  for at, typed in text.lines() {
    line = at + 1
    outcome = reader.add_line(typed)
    if outcome is :invalid(kind) { fail bad_csv(line, kind) }
    if reader.is_mid_row() { fail bad_csv(line, :unclosed_quote) }
    if outcome is not :row { continue }

    // Some editors end a line with just a CR, which the reader only refuses outside quotes.
    if reader.row.any(cell => cell.has('\r')) { fail bad_csv(line, :unclosed_quote) }

    cells: List<Text> = reader.row.map(cell => copy unicode.trim(cell))
    if cells.any(cell => not cell.is_empty()) { rows.push(Row { line, cells }) }
  }

  rows
}

fn bad_csv(line: Int, kind: csv.ErrorKind) -> Mistake {
  Mistake { line, message: "{kind.message()}" }
}

// Returns where each column is in the file.
fn find_columns(header: Row, columns: [Column]) -> List<Int?> {
  line = header.line
  var places: List<Int?> = columns.map(_ => none)
  for at, heading in header.cells {
    if heading.is_empty() or words.is_one_of(heading, note_headings) { continue }
    column = columns.find_where(each => words.is_one_of(heading, each.headings)) else {
      known = columns.map(each => words.usual(each.headings)).join(", ")
      fail Mistake { line, message: "unknown column \"{heading}\": expected {known} or note" }
    }

    if places[column] is not none {
      fail Mistake { line, message: "the column \"{heading}\" is there twice" }
    }

    places[column] = at
  }

  for at, column in columns {
    if column.is_required and places[at] is none {
      fail Mistake { line, message: "the column \"{words.usual(column.headings)}\" is missing" }
    }
  }

  places
}
