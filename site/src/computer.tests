import ./seat { seat_of, spell }
import ./trip { built_in, straight_trip }

fn word_chosen(trip: Trip, mood: Mood, seed: Int) -> Text? {
  trip.preview(choose(trip, mood, seed)).word?.text
}

test "in any mood, the computer takes the longest word" (mood: Mood, seed: u8) {
  expect word_chosen(straight_trip("TXSC ARTXXXXXX XX", 2), mood, seed) == "START"
}

test "the computer finds a word that needs the bend" (mood: Mood, seed: u8) {
  trip = Trip(seat_of("XXC ATXXXXXXX XX"), [:bend(:right)], built_in, has_reaches: false)
  expect word_chosen(trip, mood, seed) == "CAT"
}

// Pushing one tile leaves DOG one push away for the right sibling, and pushing two doesn't.
test "with no word to make, its mood decides what it leaves" (seed: u8) {
  trip = straight_trip("XXX XXXXXDOGX XX", 2)
  expect choose(trip, :sweet, seed) is :one(_)
  expect choose(trip, :sly, seed) is :two(_, _)
}

// Pushing one tile leaves a single way to make OCEAN. After two, every reply scores, but only 3.
test "sly goes by the longest word that it leaves, and not by how many" (seed: u8) {
  expect choose(straight_trip("XE LITAPOCEN RA", 2), :sly, seed) is :two(_, _)
}

test "the computer can play its last tile, on the last turn" (mood: Mood) {
  expect choose(straight_trip("X XXXXXXXXX XX", 1), mood, 0) == :one(0)
}

fn after_planet(neds_lap: Str) -> Trip {
  var trip = straight_trip("ABCDGHM GCPLGNETB {neds_lap}", 12, has_reaches: true)
  trip.play(:reach(0, 4))
  trip
}

test "in any mood, the computer reaches over for a longer word" (mood: Mood, seed: u8) {
  trip = after_planet("DGLMNPT")
  expect choose(trip, mood, seed) == :reach(0, 7) and word_chosen(trip, mood, seed) == "PLANED"
}

test "in any mood, it keeps its reach if a push scores as much" (mood: Mood, seed: u8) {
  trip = after_planet("GLMNPT")
  expect not choose(trip, mood, seed).is_reach() and word_chosen(trip, mood, seed) == "PLANE"
}

test "it keeps its reach if nothing scores" (mood: Mood, seed: u8) {
  expect not choose(straight_trip("XX XXXXXXXXX XX", 2, has_reaches: true), mood, seed).is_reach()
}

test "it never reaches in a trip without reaches" (mood: Mood, seed: u8) {
  expect word_chosen(straight_trip("ABCDGHM GCPLGNETB DGLMNPT", 12), mood, seed) is none
}

// Ned can't score on this turn. If he pushes one tile, Tess could reach over for CAT, and if he
// pushes two, she couldn't. She may have spent her reach on turn 1.
fn neds_choices(turn: Int, is_spent: Bool, mood: Mood) -> List<Int> {
  row = if is_spent { "XXXCXTXXX" } else { "XXCXTXXXX" }
  var trip = straight_trip("XXXXA {row} XXX", 12, has_reaches: true)
  trip.play(if is_spent { :reach(0, 8) } else { :one(0) })
  while trip.turns.size < turn - 1 { trip.play(:one(0)) }

  expect spell(trip.seat.row) == "XXXCXTXXX"
  sizes = List.filled_by(12, seed => choose(trip, mood, seed).places().size)
  [1, 2].filter(size => sizes.has(size))
}

test "its mood counts the other sibling's reach, just when they'll have one" {
  for (turn, is_spent) in [(2, false), (6, false), (6, true)] {
    expect neds_choices(turn, is_spent, :sweet) == [1]
    expect neds_choices(turn, is_spent, :sly) == [2]
  }

  for mood in Mood.all { expect neds_choices(4, true, mood) == [1, 2] }
}
