// Sets up a trip, by dealing the tiles and laying out the road.

import random { Rng }
import ./computer
import ./dictionary { Vocabulary }
import ./scoring { longest_new_word }
import ./seat { Move, Seat, spell }
import ./trip { Stretch, Trip, side_at, turns_per_leg }

const lap_size = 7
const vowels_per_lap = 2
const vowel_bag = "AAAEEEEIIOO"
const consonant_bag = "BCDDGHLLMNNPPRRRSSSTTTT"

const deals_to_try = 10

pub table Destination | label: Str    | legs: Int {
  pool                | "the pool"    | 2
  grandma             | "Grandma's"   | 3
  seaside             | "the seaside" | 5
}

pub fn Destination.turns(self) -> Int {
  claim result == match self {
    :pool => 12
    :grandma => 18
    :seaside => 30
  }

  @legs * turns_per_leg
}

// Of the six turns from `first` on, each sibling has three, and just one of those has a bend.
spec fn is_fair_leg(road: [Stretch], first: Int) -> Bool {
  0 <= first <= road.size - 6
    and [0, 2, 4].count(later => road[first + later] != :straight) == 1
    and [1, 3, 5].count(later => road[first + later] != :straight) == 1
}

pub spec fn is_fair_road(road: [Stretch], destination: Destination) -> Bool {
  road.size == destination.turns()
    and road[0] == :straight
    and road[1] == :straight
    and every leg in 0..road.size / 6 { is_fair_leg(road, 6 * leg) }
}

// Nobody has moved yet, and the trip has reaches. By the newest list and our words, no word is
// lying on the middle, but the first push can put one there.
pub spec fn is_fresh_deal(trip: Trip, words_at_deal: [Text]) -> Bool {
  opaque

  trip.turns.is_empty()
    and trip.vocabulary.list == dictionary.newest
    and trip.vocabulary.words_at_deal == words_at_deal
    and trip.has_reaches
    and Seat.of(spell(trip.seat.left), spell(trip.seat.row), spell(trip.seat.right)) == trip.seat
    and trip.seat.left.size == 7
    and trip.seat.right.size == 7
    and longest_new_word(trip.vocabulary, trip.seat.row, []) is none
    and any move: Move {
      trip.allows(move) and not move.is_reach() and trip.preview(move).word is not none
    }
}

// Some deals hardly allow a word, so this tries several and keeps the liveliest.
pub fn new_trip(destination: Destination, seed: Int, words_at_deal: [Text]) -> Trip {
  claim is_fair_road(result.road, destination)
  claim is_fresh_deal(result, words_at_deal)

  var rng = random.new(seed)
  road = lay_road(destination, edit rng)
  trips = List.filled_by(deals_to_try, _ => deal_with_opening(road, words_at_deal, edit rng))

  // Whichever deal is kept, it's a fresh one on this road.
  prove every trip in trips { trip.road == road and is_fresh_deal(trip, words_at_deal) }
  trips.max_by(trip => liveliness(trip)) else panic("there's always a deal")
}

// Each leg has one bend for each sibling, so that neither is favored. Most bends go the way that
// the mover pushes, which carries fresh letters to the middle.
fn lay_road(destination: Destination, edit rng: Rng) -> List<Stretch> {
  claim is_fair_road(result, destination)

  var road = List.filled(destination.turns(), Stretch.straight)
  for leg in 0..destination.legs {
    is_with_push = leg == 0 or rng.chance(0.75)

    // The first round is straight, so that a newcomer sees a plain push before a bend.
    first_round = if leg == 0 { 1 } else { 0 }
    for sibling in 0..2 {
      turn = leg * turns_per_leg + 2 * rng.between(first_round, 2) + sibling
      mover = side_at(turn)
      road[turn] = :bend(if is_with_push { mover.other } else { mover })
    }
  }

  road
}

// Deals until the first push has a word to make, and none is there already.
fn deal_with_opening(road: [Stretch], words_at_deal: [Text], edit rng: Rng) -> Trip {
  claim result.road == road and is_fresh_deal(result, words_at_deal)

  vocabulary = Vocabulary { list: dictionary.newest, words_at_deal }
  loop {
    trip = Trip(deal(edit rng), road, vocabulary, has_reaches: true)
    if longest_new_word(trip.vocabulary, trip.seat.row, []) is not none { continue }
    if computer.best_push(trip).word is not none { return trip }
  }
}

// Consonants and vowels take turns along the row, which makes words far likelier.
fn deal(edit rng: Rng) -> Seat {
  claim result.left.size == 7 and result.right.size == 7

  var vowels = shuffled(vowel_bag, edit rng), consonants = shuffled(consonant_bag, edit rng)
  row = List.filled_by(seat.row_size, place => {
    if place % 2 == 0 { consonants.remove(0) } else { vowels.remove(0) }
  })

  laps = List.filled_by(2, _ => {
    var lap = List.filled_by(lap_size, place => {
      if place < vowels_per_lap { vowels.remove(0) } else { consonants.remove(0) }
    })

    rng.shuffle(edit lap)
    lap.utf8_lossy()
  })

  Seat.of(laps[0], row.utf8_lossy(), laps[1]) else panic("the bags hold only letters")
}

fn shuffled(bag: Str, edit rng: Rng) -> List<u8> { rng.sample(bag.bytes, bag.size) }

// Rehearses the opening of a trip, and counts the words of the sibling who does worse. Reaches are
// left out because the owner wants the deal to go by pushes alone. Counting them would favor other
// deals, and change what each seed gives.
fn liveliness(start: Trip) -> Int {
  var trip = Trip(start.start, start.road, start.vocabulary, has_reaches: false)
  for turn in 0..2 * turns_per_leg { trip.play(computer.choose(trip, :bored, turn)) }

  min(trip.words(:left).size, trip.words(:right).size)
}
