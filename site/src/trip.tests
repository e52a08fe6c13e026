import ./dictionary { Vocabulary, newest }
import ./seat { picture, seat_of }

pub const built_in = Vocabulary { list: newest, words_at_deal: [] }

pub fn straight_trip(start: Str, turns: Int, has_reaches: Bool = false) -> Trip {
  Trip(seat_of(start), List.filled(turns, Stretch.straight), built_in, has_reaches)
}

test "siblings take turns, and a word scores for whoever made it" {
  var trip = straight_trip("SX TARTXXXXX XX", 4)
  trip.play(:one(0))
  expect picture(trip.seat) == "X STARTXXXX XXX"
  expect trip.score(:left) == 5 and trip.score(:right) == 0
  expect trip.side() == :right
}

test "a word scores once a trip, whoever brings it back" {
  var trip = straight_trip("XXX XXCATXXXX XXX", 4)
  trip.play(:one(0))
  trip.play(:one(0))
  expect spell(trip.seat.row) == "XXCATXXXX"
  trip.play(:one(0))
  expect trip.used == ["CAT"]
  expect trip.score(:left) == 3 and trip.score(:right) == 0
}

test "a word that the bend carries onto the middle scores for the sibling who pushed" {
  expect straight_trip("WXYC ATXXXXXXX XX", 1).preview(:two(2, 3)).word is none

  var trip = Trip(seat_of("WXYC ATXXXXXXX XX"), [:bend(:right)], built_in, has_reaches: false)
  trip.play(:two(2, 3))
  expect picture(trip.seat) == "X WYCATXXXX XXXXX"
  expect trip.words(:left) == [Word { text: "CAT", start: 2 }]
}

test "a word that the bend carries off the middle doesn't score" {
  expect straight_trip("XXX XXXCATXXX XX", 1).preview(:one(0)).word?.text == "CAT"
  expect Trip(seat_of("XXX XXXCATXXX XX"), [:bend(:right)], built_in, has_reaches: false)
      .preview(:one(0)).word
    is none
}

test "the trip ends with the road, and the higher score wins" {
  var trip = straight_trip("XX XCATXXDOG XX", 2)
  expect trip.leader() is none
  trip.play(:one(0))
  expect not trip.is_over()
  trip.play(:one(0))
  expect trip.is_over() and not trip.allows(:one(0))
  expect trip.leader() == :left
}

test "a reach scores as a push does, and knocks out even a tile of the same letter" {
  var trip = straight_trip("ABCDGHM GCPLGNETB DGLMNPT", 12, has_reaches: true)
  trip.play(:reach(0, 4))
  expect picture(trip.seat) == "BCDGHM GCPLANETB DGLMNPTG"
  trip.play(:reach(5, 2))
  expect picture(trip.seat) == "BCDGHMP GCPLANETB DGLMNTG"
  expect trip.used == ["PLANET", "PLANE"] and trip.score(:left) == 6 and trip.score(:right) == 5
}

test "a bend follows a reach, even one with a last tile" {
  (before, after) = each(
    ("ABCDGHM GCPLGNETB DGLMNPT", "CDGHM BGCPLANET DGLMNPTGB"),
    ("A GCPLGNETB DGLMNPT", " DGCPLANET GLMNPTGB"),
  )
  var trip = Trip(seat_of(before), [:bend(:right)], built_in, has_reaches: true)
  trip.play(:reach(0, 4))
  expect picture(trip.seat) == after and trip.used == ["PLANET"] and trip.score(:left) == 6
}

// Tess leaves her second unused, and Ned his first.
test "each sibling has one reach in every six turns, and can't save it up" {
  var trip = straight_trip("XXX XXXXXXXXX XXX", 18, has_reaches: true), could = List<Int>()
  for turn in 1..=18 {
    if trip.allows(:reach(0, 0)) { could.push(turn) }
    trip.play(if turn is 1 | 8 | 13 | 18 { :reach(0, 0) } else { :one(0) })
  }

  expect could == [1, 2, 4, 6, 7, 8, 9, 11, 13, 14, 16, 18]
  expect not trip.has_reach(:left) and not trip.has_reach(:right)
}

test "a trip that began without reaches never has one" {
  var trip = straight_trip("XXX XXXXXXXXX XXX", 18)
  while not trip.is_over() {
    expect not trip.allows(:reach(0, 0))
    trip.play(:one(0))
  }
}
