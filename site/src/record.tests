fn sample() -> Record {
  Record { settings: Settings {}, left: "SX", row: "TARTXXXXX", right: "XX", road: [:straight] }
}

test "a saved game comes back with its score" {
  saved = json.encode(Record { ..sample(), pushes: [:one(0)] })
  expect read_record(saved)?.replay()?.score(:left) == 5
}

test "a record that breaks the rules isn't read" {
  broken = [
    Record { ..sample(), row: "TART" },
    Record { ..sample(), left: "" },
    Record { ..sample(), road: [] },
    Record { ..sample(), pushes: [:two(1, 1)] },
    Record { ..sample(), pushes: [:one(0), :one(0)] },
  ]

  for record in broken { expect read_record(json.encode(record)) is none }
}
