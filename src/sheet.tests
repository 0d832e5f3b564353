fn rows_of(text: Str) -> List<List<Text>> {
  var rows = List<List<Text>>()
  each_row(text, ["panel", "port"], (_, cells) => rows.push(copy cells))
  rows
}

type Heading = common(u8) | any_text(Text)

const common_headings: List<Text> = ["Notes", "notes ", "Type", "", " "]

// Where a column goes, its heading and its cell.
type Column = (u8, Heading, Text)

test "other columns make no difference, whatever they're called and hold" (others: List<Column>) {
  var header: List<Text> = ["Port", "Panel"], row: List<Text> = ["1", "A"]
  for (place, heading, cell) in others {
    name: Text = match heading {
      :common(at) => common_headings[Int(at) % common_headings.size]
      :any_text(text) => text
    }

    if unicode.name_key(visible(name)) is "panel" | "port" { continue }
    at = Int(place) % (header.size + 1)
    header.insert(at, name)
    row.insert(at, cell)
  }

  var text = ""
  csv.add_exact_row(edit text, header, ',')
  csv.add_exact_row(edit text, row, ',')
  expect rows_of(text) == [["A", "1"]]
}

test "a column that's used can't be there twice" {
  expect rows_of("panel,port,{each("port", " Panel")}\nA,1,2\n") fails BadLine { line: 1, .. }
}

test "a row needs one cell for each column, or its cells may have slipped" {
  expect rows_of("panel,port,notes\n{each("A", "A,1", "A,1,x,y")}\n") fails BadLine {
    line: 2,
    problem: "a row has a different number of cells than the header",
  }
}
