import ./dictionary { newest }
import ./seat { seat_of }
import ./trip { straight_trip }

fn word_chosen(trip: Trip, mood: Mood, seed: Int) -> Text? {
  trip.preview(choose(trip, mood, seed)).word?.text
}

test "in any mood, the computer takes the longest word" (mood: Mood, seed: u8) {
  expect word_chosen(straight_trip("TXSC ARTXXXXXX XX", 2), mood, seed) == "START"
}

test "the computer finds a word that needs the bend" (mood: Mood, seed: u8) {
  trip = Trip(seat_of("XXC ATXXXXXXX XX"), [:bend(:right)], newest, has_reaches: false)
  expect word_chosen(trip, mood, seed) == "CAT"
}

// Pushing one tile leaves DOG within the right sibling's reach, and pushing two doesn't.
test "with no word to make, its mood decides what it leaves" (seed: u8) {
  trip = straight_trip("XXX XXXXXDOGX XX", 2)
  expect choose(trip, :sweet, seed) is :one(_)
  expect choose(trip, :sly, seed) is :two(_, _)
}

// Pushing one tile leaves a single way to make OCEAN. After two, every reply scores, but only 3.
test "sly goes by the longest word that it leaves, and not by how many" (seed: u8) {
  expect choose(straight_trip("XE LITAPOCEN RA", 2), :sly, seed) is :two(_, _)
}

test "the computer can play its last tile, on the last turn" (mood: Mood) {
  expect choose(straight_trip("X XXXXXXXXX XX", 1), mood, 0) == :one(0)
}
