import ./samples { sample_room }

test "the first word completes to a command, and the others to ports" {
  room = sample_room()
  expect complete("Re", room) == ui.Completions { start: 0, candidates: ["remove", "reclassify"] }
  expect complete(" A", room) == ui.Completions { start: 1, candidates: ["at"] }
  expect complete(" B", room) == ui.Completions { start: 1, candidates: [] }
  expect complete("é A:1 b:2", room) == ui.Completions { start: 7, candidates: ["B:2"] }
}

test "after check, Tab stops at the panel's colon" {
  room = Room.read("panel,port\nSW,Gi1/1\nsw,Gi1/2\nSX,1\nA,1\n")
  expect complete("ch", room) == ui.Completions { start: 0, candidates: ["check"] }
  expect complete("Check s", room) == ui.Completions { start: 6, candidates: ["SW:", "SX:"] }
  expect complete("check sw", room) == ui.Completions { start: 6, candidates: ["SW:"] }
}

test "after at, Tab does as it does after check" {
  room = Room.read("panel,port\nSW,Gi1/1\nsw,Gi1/2\nSX,1\n:Z,1\n")
  word = each("", "s", "sw", ":")
  expect complete("At {word}", room, each(none, room.panel("SX"))).candidates
    == complete("check {word}", room).candidates
}

test "a short port completes on the current panel, and stays short" {
  room = Room.read("panel,port\nSW,Gi-1\nsw,Gi-2\nSW,Tx 1\nSW:G,1\nSX,Gi-3\n")
  at_sw = room.panel("SW")
  expect complete("X :", room, at_sw).candidates == [":Gi-1", ":Gi-2", ":Tx_1"]
  expect complete("X :Tx_1 :gi\u{2013}", room, at_sw)
    == ui.Completions { start: 8, candidates: [":Gi-1", ":Gi-2"] }
  expect complete("X :", room).candidates == []

  full = each("X ", "X s", "X sw:")
  expect complete(full, room, at_sw) == complete(full, room)
}

test "a full name that begins with a colon completes too" {
  room = Room.read("panel,port\nA,1\nA,z:1\n:Z,1\n")
  expect complete("X :", room).candidates == [":Z:1"]
  expect complete("X :", room, room.panel("A")).candidates == [":1", ":Z:1"]
}
