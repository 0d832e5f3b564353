// Reads the CSV files that the tool is given.
import csv
import unicode

// What's wrong with a line of a file.
pub data BadLine { line: Int, problem: Text }

// Drops the characters that can't be seen, such as zero-width spaces and byte-order marks. They
// come along with pasted text, and would make two names differ that look the same.
pub fn visible(text: Str) -> Text {
  unicode.split_where(text, char => unicode.is_default_ignorable(char)).join("")
}

// A name may be repeated in the header only if it's of a column that isn't used.
fn position_of(column: Str, header: [Text], line: Int) -> Int {
  if header.count(name => name == column) > 1 {
    fail BadLine { line, problem: "there's more than one column called {column}" }
  }

  header.find_where(name => name == column)
    else fail BadLine { line, problem: "there's no column called {column}" }
}

// Calls `visit` with each row's line number and its trimmed cells, in the order of `columns`. Other
// columns are ignored, and so are rows in which all of these cells are blank.
pub fn each_row(text: Str, columns: [Str], visit: fn(Int, [Text]) fails BadLine) {
  {
    shown = visible(text)
    var reader = csv.reader(shown, ',')
    header = if reader.next() { reader.row.map(name => unicode.name_key(name)) } else { [] }
    positions = columns.map(column => position_of(column, header, reader.line))
    while reader.next() {
      if reader.row.size != header.size {
        fail csv.ParseError { line: reader.line, kind: :wrong_cell_count }
      }

      cells: List<Text> = positions.map(position => copy unicode.trim(reader.row[position]))
      if cells.all(cell => cell.is_empty()) { continue }
      if cells.find_where(cell => cell.is_empty()) is some(blank) {
        fail BadLine { line: reader.line, problem: "{columns[blank]} is blank" }
      }

      visit(reader.line, cells)
    }
  } catch csv.ParseError(e) {
    fail BadLine { line: e.line, problem: "{e.kind.message()}" }
  }
}
