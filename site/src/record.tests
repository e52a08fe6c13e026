import ./seat { picture }

fn sample() -> Record {
  Record { settings: Settings {}, left: "SX", row: "TARTXXXXX", right: "XX", road: [:straight] }
}

test "a saved game comes back with its score" {
  saved = json.encode(Record { ..sample(), moves: [:one(0)] })
  expect read_record(saved)?.replay()?.score(:left) == 5
}

test "a record that breaks the rules isn't read" {
  broken = [
    Record { ..sample(), row: "TART" },
    Record { ..sample(), left: "" },
    Record { ..sample(), road: [] },
    Record { ..sample(), moves: [:two(1, 1)] },
    Record { ..sample(), moves: [:one(0), :one(0)] },
  ]

  for record in broken { expect read_record(json.encode(record)) is none }
}

test "a game that's already in someone's browser comes back turn for turn" {
  saved = `{"settings":{"opponent":{"computer":"sly"},"destination":"pool"},`
    + `"left":"ABC","row":"JKLMNOPQR","right":"XY",`
    + `"road":["straight",{"bend":"left"},{"bend":"right"}],`
    + `"pushes":[{"two":[2,0]},{"one":1}],"revealed":[0]}`
  record = read_record(saved) else panic("it's a playable game")
  trip = record.replay() else panic("it's a playable game")
  expect record.settings == Settings { opponent: :computer(:sly), destination: :pool }
  expect trip.turns.map(turn => picture(turn.seat)) == ["B CAJKLMNOP XYQR", "BCA JKLMNOPYX QR"]
  expect trip.bend() == :right and trip.word_list == :first
  expect Side.all.map(side => record.reveals_left(side)) == [2, 3]
}
