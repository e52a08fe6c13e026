import ./seat { Move }
import ./trip { straight_trip }

test "a word that was missed twice is listed once" {
  var trip = straight_trip("STXX ARTXXXXXX XX", 4)
  for move in [Move.one(2), :one(0), :one(2), :one(0)] { trip.play(move) }

  expect misses(trip) == [Miss { turn_number: 1, side: :left, word: "START" }]
}

test "a word that was found later didn't get away" {
  var trip = straight_trip("STXX ARTXXXXXX XX", 3)
  for move in [Move.one(2), :one(0), :two(0, 1)] { trip.play(move) }

  expect trip.used == ["START"] and misses(trip).is_empty()
}

test "a longer word got away even though a shorter one scored" {
  var trip = straight_trip("ST ARTXXXXXX XX", 1)
  trip.play(:two(1, 0))

  expect trip.used == ["ART"]
  expect misses(trip) == [Miss { turn_number: 1, side: :left, word: "START" }]
}

// Tess has no A until Ned's reach knocks one into her lap. By then she has spent her own.
test "a word that needed a reach got away only on a turn when the sibling had one" {
  var trip = straight_trip("XXXX AXXCXTXXX XXXX", 7, has_reaches: true)
  for move in [Move.reach(0, 8), :reach(0, 0), :one(0), :one(0), :one(0), :one(0)] {
    trip.play(move)
  }

  expect misses(trip).is_empty()
  trip.play(:one(0))
  expect misses(trip) == [Miss { turn_number: 7, side: :left, word: "CAT", needs_reach: true }]
}

test "a word that a push could have made isn't marked, though a reach could too" {
  var trip = straight_trip("TX XXXCATXXX XX", 1, has_reaches: true)
  trip.play(:reach(1, 4))
  expect misses(trip) == [Miss { turn_number: 1, side: :left, word: "CAT", needs_reach: false }]
}
