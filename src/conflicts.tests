import ./samples { walk_of }

fn described(lines: [Str]) -> Text {
  found = walk_of(lines)
  conflicts_in(found)
    .map((port, ids) => "{port} {ids.map(id => found.jumpers.at(id).number)}")
    .join("; ")
}

test "a port is in conflict once two jumpers claim it, at either end" {
  expect described([]) == ""
  expect described(["X1 A:1 B:1", "X1 A:2 B:2"]) == ""
  expect described(["X1 A:1 A:2", "X2 A:2 B:2"]) == "A:2 [1, 2]"
  expect described(["X1 A:1 B:1", "- b:1 A:2", "Z B:1 B:4"]) == "B:1 [1, 2, 3]"
}

test "a jumper that's typed twice conflicts at both ends" {
  expect described(["X1 A:1 B:1", "X1 B:1 A:1"]) == "A:1 [1, 2]; B:1 [1, 2]"
}

test "an untraced jumper claims its one port" {
  expect described(["X1 A:1 ?", "X2 A:2 ?"]) == ""
  expect described(["X1 A:1 B:1", "Z B:1 ?", "- A:2 ?", "- A:2 ?"]) == "B:1 [1, 2]; A:2 [3, 4]"
}
