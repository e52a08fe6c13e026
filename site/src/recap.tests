import ./seat { Move }
import ./trip { straight_trip }

test "a word that was missed twice is listed once" {
  var trip = straight_trip("STXX ARTXXXXXX XX", 4)
  for push in [Move.one(2), :one(0), :one(2), :one(0)] { trip.play(push) }

  expect misses(trip) == [Miss { turn_number: 1, side: :left, word: "START" }]
}

test "a word that was found later didn't get away" {
  var trip = straight_trip("STXX ARTXXXXXX XX", 3)
  for push in [Move.one(2), :one(0), :two(0, 1)] { trip.play(push) }

  expect trip.used == ["START"] and misses(trip).is_empty()
}

test "a longer word got away even though a shorter one scored" {
  var trip = straight_trip("ST ARTXXXXXX XX", 1)
  trip.play(:two(1, 0))

  expect trip.used == ["ART"]
  expect misses(trip) == [Miss { turn_number: 1, side: :left, word: "START" }]
}
