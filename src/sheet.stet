// Reads the CSV files that the tool is given.
import csv
import unicode

// What's wrong with a line of a file.
pub data BadLine { line: Int, problem: Text }

// Drops the characters that can't be seen, such as zero-width spaces and byte-order marks. They
// come along with pasted text, and would make two names differ that look the same.
pub fn visible(text: Str) -> Text {
  unicode.split_where(text, char => unicode.is_default_ignorable(char)).join("")
}

// Calls `visit` with each row's line number and its trimmed cells, in the order of `columns`. Other
// columns are ignored, and so are rows in which all of these cells are blank.
pub fn each_row(text: Str, columns: [Str], visit: fn(Int, [Text]) fails BadLine) {
  {
    shown = visible(text)
    var reader = csv.named_reader(shown, ',')
    reader.rename_columns(name => unicode.name_key(name))
    positions = columns.map(column => {
      reader.names.find_where(name => name == column)
        else fail BadLine { line: reader.line, problem: "there's no column called {column}" }
    })

    while reader.next() {
      cells: List<Text> = positions.map(position => copy unicode.trim(reader.row[position]))
      if cells.all(cell => cell.is_empty()) { continue }
      if cells.find_where(cell => cell.is_empty()) is some(blank) {
        fail BadLine { line: reader.line, problem: "{columns[blank]} is blank" }
      }

      visit(reader.line, cells)
    }
  } catch csv.ParseError(e) {
    fail BadLine { line: e.line, problem: "{e.kind.message()}" }
  }
}
