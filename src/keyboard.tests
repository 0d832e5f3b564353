import ./samples { sample_room }

test "the first word completes to a command, and the others to ports" {
  room = sample_room()
  expect complete("Re", room) == ui.Completions { start: 0, candidates: ["remove", "reclassify"] }
  expect complete(" A", room) == ui.Completions { start: 1, candidates: [] }
  expect complete("é A:1 b:2", room) == ui.Completions { start: 7, candidates: ["B:2"] }
}
