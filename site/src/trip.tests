import ./dictionary { newest }
import ./seat { picture, seat_of }

pub fn straight_trip(start: Str, turns: Int) -> Trip {
  Trip(seat_of(start), List.filled(turns, Stretch.straight), newest)
}

test "siblings take turns, and a word scores for whoever made it" {
  var trip = straight_trip("SX TARTXXXXX XX", 4)
  trip.play(:one(0))
  expect picture(trip.seat) == "X STARTXXXX XXX"
  expect trip.score(:left) == 5 and trip.score(:right) == 0
  expect trip.side() == :right
}

test "a word scores once a trip, whoever brings it back" {
  var trip = straight_trip("XXX XXCATXXXX XXX", 4)
  trip.play(:one(0))
  trip.play(:one(0))
  expect spell(trip.seat.row) == "XXCATXXXX"
  trip.play(:one(0))
  expect trip.used == ["CAT"]
  expect trip.score(:left) == 3 and trip.score(:right) == 0
}

test "a word that the bend carries onto the middle scores for the sibling who pushed" {
  expect straight_trip("WXYC ATXXXXXXX XX", 1).preview(:two(2, 3)).word is none

  var trip = Trip(seat_of("WXYC ATXXXXXXX XX"), [:bend(:right)], newest)
  trip.play(:two(2, 3))
  expect picture(trip.seat) == "X WYCATXXXX XXXXX"
  expect trip.words(:left) == [Word { text: "CAT", start: 2 }]
}

test "a word that the bend carries off the middle doesn't score" {
  expect straight_trip("XXX XXXCATXXX XX", 1).preview(:one(0)).word?.text == "CAT"
  expect Trip(seat_of("XXX XXXCATXXX XX"), [:bend(:right)], newest).preview(:one(0)).word is none
}

test "the trip ends with the road, and the higher score wins" {
  var trip = straight_trip("XX XCATXXDOG XX", 2)
  expect trip.leader() is none
  trip.play(:one(0))
  expect not trip.is_over()
  trip.play(:one(0))
  expect trip.is_over() and not trip.allows(:one(0))
  expect trip.leader() == :left
}
