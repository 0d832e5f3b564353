import ./samples { sample_inventory, walk_of }

fn sheet_for(lines: [Str]) -> List<Text> {
  to_csv(Audit.new(sample_inventory(), walk_of(lines)))
    .trim_suffix("\r\n")
    .split_text("\r\n")
    .map(line => copy line)
}

test "the sheet has each jumper, each missing record and each conflict" {
  expect sheet_for(["X1 A:1 B:1", "Z A:3 B:1"]) == [
    "\u{feff}finding,jumper,found_label,found_a,found_b,order,ordered_label,ordered_a,ordered_b,ports_in_conflict,note",
    "matched,1,X1,A:1,B:1,WO-1,X1,A:1,B:1,B:1,",
    "unordered,2,Z,A:3,B:1,,,,,B:1,",
    "missing,,,,,WO-2,X2,A:2,B:2,,",
    `conflict,,,,,,,,,B:1,"claimed by #1, #2"`,
  ]
}

test "a label can't run as a formula" { expect sheet_for(["=1+1 A:3 B:3"])[1].contains("'=1+1") }

test "a spreadsheet can't change a label as a number" {
  label = each("007", "1E5", "3-4", "123456789012")
  expect sheet_for(["{label} A:3 B:3"])[1].contains("'{label}")
}

test "an untraced jumper's note gives the first other untraced jumper with its label" {
  found =
    walk_of(["X1 A:1 B:1", "X1 A:2 ?", "x1 A:3 ?", "X1 A:4 ?", "- B:3 ?", "- B:4 ?", "remove 3"])
  notes = rows(Audit.new(sample_inventory(), found)).map(row => row.note)
  expect notes == ["", "its label is also at A:4", "its label is also at A:2", "", ""]
}
