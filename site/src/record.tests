fn sample() -> Record {
  Record { settings: Settings {}, left: "SX", row: "TARTXXXXX", right: "XX", road: [:straight] }
}

test "a saved game comes back with its score" {
  saved = json.encode(Record { ..sample(), moves: [:one(0)] })
  expect read_record(saved)?.replay()?.score(:left) == 5
}

test "a record that breaks the rules isn't read" {
  broken = [
    Record { ..sample(), row: "TART" },
    Record { ..sample(), left: "" },
    Record { ..sample(), road: [] },
    Record { ..sample(), moves: [:two(1, 1)] },
    Record { ..sample(), moves: [:one(0), :one(0)] },
  ]

  for record in broken { expect read_record(json.encode(record)) is none }
}

// A saved game in which Tess makes this move on these turns, and every other move is a push.
fn saved_with(move: Move, turns: [Int], has_reaches: Bool = true) -> Text {
  json.encode(Record {
    ..sample(),
    road: List.filled(12, Stretch.straight),
    moves: List.filled_by(8, index => if turns.has(index + 1) { move } else { :one(0) }),
    has_reaches,
  })
}

test "a saved game is read only if each of its reaches was allowed" {
  expect read_record(saved_with(:reach(0, 4), [5, 7])) is not none
  expect read_record(saved_with(:reach(0, 4), [1, 5])) is none
  expect read_record(saved_with(:reach(0, 4), [1], has_reaches: false)) is none
  expect read_record(saved_with(:reach(1, 8), [1])) is not none
  for (place, target) in [(0, 9), (0, -1), (2, 4), (-1, 4)] {
    expect read_record(saved_with(:reach(place, target), [1])) is none
  }
}
