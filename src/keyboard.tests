import ./samples { sample_room }

test "the first word completes to a command, and the others to ports" {
  room = sample_room()
  expect complete("Re", room) == ui.Completions { start: 0, candidates: ["remove", "reclassify"] }
  expect complete(" A", room) == ui.Completions { start: 1, candidates: [] }
  expect complete("é A:1 b:2", room) == ui.Completions { start: 7, candidates: ["B:2"] }
}

test "after check, Tab stops at the panel's colon" {
  room = Room.read("panel,port\nSW,Gi1/1\nsw,Gi1/2\nSX,1\nA,1\n")
  expect complete("ch", room) == ui.Completions { start: 0, candidates: ["check"] }
  expect complete("Check s", room) == ui.Completions { start: 6, candidates: ["SW:", "SX:"] }
  expect complete("check sw", room) == ui.Completions { start: 6, candidates: ["SW:"] }
}
