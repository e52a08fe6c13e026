import ./seat { picture }

fn sample() -> Record {
  Record { settings: Settings {}, left: "SX", row: "TARTXXXXX", right: "XX", road: [:straight] }
}

test "a saved game comes back with its score" {
  saved = json.encode(Record { ..sample(), moves: [:one(0)] })
  expect read_record(saved)?.replay()?.score(:left) == 5
}

test "a saved game is scored by the added words that it was saved with" {
  saved = `{"settings":{"opponent":"friend","destination":"pool"},`
    + `"left":"GR","row":"AMPSBCDHL","right":"DG","road":["straight"],`
    + `"pushes":[{"two":[0,1]}],"word_list":"second","our_words":["GRAMPS"]}`
  expect read_record(saved)?.replay()?.used == ["GRAMPS"]
  expect read_record(saved.replace("GRAMPS", "NED"))?.replay()?.used == ["RAMPS"]
}

test "a record that breaks the rules isn't read" {
  broken = [
    Record { ..sample(), row: "TART" },
    Record { ..sample(), left: "" },
    Record { ..sample(), road: [] },
    Record { ..sample(), moves: [:two(1, 1)] },
    Record { ..sample(), moves: [:one(0), :one(0)] },
  ]

  for record in broken { expect read_record(json.encode(record)) is none }
}

test "a game that's already in someone's browser comes back turn for turn" {
  saved = `{"settings":{"opponent":{"computer":"sly"},"destination":"pool"},`
    + `"left":"ABC","row":"JKLMNOPQR","right":"XY",`
    + `"road":["straight",{"bend":"left"},{"bend":"right"}],`
    + `"pushes":[{"two":[2,0]},{"one":1}],"revealed":[0]}`
  record = read_record(saved) else panic("it's a playable game")
  trip = record.replay() else panic("it's a playable game")
  expect record.settings == Settings { opponent: :computer(:sly), destination: :pool }
  expect trip.turns.map(turn => picture(turn.seat)) == ["B CAJKLMNOP XYQR", "BCA JKLMNOPYX QR"]
  expect trip.bend() == :right
    and trip.vocabulary == Vocabulary { list: :first }
    and not trip.has_reaches
  expect Side.all.map(side => record.reveals_left(side)) == [2, 3]
}

// A saved game in which Tess makes this move on these turns, and every other move is a push.
fn saved_with(move: Move, turns: [Int], has_reaches: Bool = true) -> Text {
  json.encode(Record {
    ..sample(),
    road: List.filled(12, Stretch.straight),
    moves: List.filled_by(8, index => if turns.has(index + 1) { move } else { :one(0) }),
    has_reaches,
  })
}

test "a saved game is read only if each of its reaches was allowed" {
  expect read_record(saved_with(:reach(0, 4), [5, 7])) is not none
  expect read_record(saved_with(:reach(0, 4), [1, 5])) is none
  expect read_record(saved_with(:reach(0, 4), [1], has_reaches: false)) is none
  expect read_record(saved_with(:reach(1, 8), [1])) is not none
  for (place, target) in [(0, 9), (0, -1), (2, 4), (-1, 4)] {
    expect read_record(saved_with(:reach(place, target), [1])) is none
  }
}

test "a saved reach names its tile and then its place, both from 0" {
  saved = `{"settings":{"opponent":"friend","destination":"pool"},`
    + `"left":"ABC","row":"JKLMNOPQR","right":"XY","road":["straight"],`
    + `"pushes":[{"reach":[1,4]}],"word_list":"second","has_reaches":true}`
  expect read_record(saved)?.replay().map(trip => picture(trip.seat)) == "AC JKLMBOPQR XYN"
}
