// The computer's choice of push. It always takes the most points on offer, and its mood only
// decides between pushes that score the same.

import random
import ./scoring { points }
import ./seat { Move }
import ./trip { Trip, Turn }

pub table Mood | label: Str | habit: Str {
  sweet        | "Sweet"    | "Tries to leave a word for you."
  bored        | "Bored"    | "Doesn't look ahead."
  sly          | "Sly"      | "Leaves you as little as it can."
}

pub fn all_pushes(lap_size: Size) -> List<Move> {
  claim every move: Move {
    result.has(move) == (move.fits(lap_size) and not move.is_reach())
  }

  var pushes = List<Move>()
  for first in 0..lap_size {
    for second in 0..lap_size {
      invariant every move: Move {
        pushes.has(move) == (move.fits(lap_size) and comes_before(move, first, second))
      }

      pushes.push(if first == second { :one(first) } else { :two(first, second) })
    }
  }

  pushes
}

// The order in which `all_pushes` lists them.
spec fn comes_before(move: Move, first: Int, second: Int) -> Bool {
  match move {
    :one(a) => a < first or (a == first and a < second)
    :two(a, b) => a < first or (a == first and b < second)
    :reach(_, _) => false
  }
}

fn points_for(trip: Trip, move: Move) -> Int {
  require trip.allows(move)

  points(trip.preview(move).word)
}

// The pushes that tie for the most points. If no word can be made, that's all of them.
pub fn best_moves(trip: Trip) -> List<Move> {
  require not trip.is_over()
  claim result.size > 0
  claim every best in result {
    trip.allows(best) and every move: Move {
      if trip.allows(move) { points_for(trip, move) <= points_for(trip, best) }
    }
  }

  claim every move: Move {
    if trip.allows(move) and points_for(trip, move) == points_for(trip, result[0]) {
      result.has(move)
    }
  }

  moves = all_pushes(trip.lap().size)
  most = moves.map(move => points_for(trip, move)).max() else panic("a lap is never empty")
  moves.filter(move => points_for(trip, move) == most)
}

// A turn that scores as much as any can, or none if the trip is over.
pub fn best_turn(trip: Trip) -> Turn? {
  claim (result is none) == trip.is_over()
  claim if result is some(best) {
    trip.allows(best.move) and best == trip.preview(best.move) and every move: Move {
      if trip.allows(move) { points(trip.preview(move).word) <= points(best.word) }
    }
  }

  if trip.is_over() { return none }
  trip.preview(best_moves(trip)[0])
}

// The same seed gives the same choice.
pub fn choose(trip: Trip, mood: Mood, seed: Int) -> Move {
  require not trip.is_over()
  claim trip.allows(result)

  // The computer never overlooks a word, or settles for a shorter one.
  claim every move: Move {
    if trip.allows(move) {
      points(trip.preview(move).word) <= points(trip.preview(result).word)
    }
  }

  // No push that scores as much would suit its mood better.
  claim every rival: Move {
    if trip.allows(rival) and points_for(trip, rival) == points_for(trip, result) {
      appeal(trip, rival, mood) <= appeal(trip, result, mood)
    }
  }

  var candidates = best_moves(trip), rng = random.new(seed)
  rng.shuffle(edit candidates)
  chosen = candidates.max_by(move => appeal(trip, move, mood)) else panic("there's always a push")
  prove every rival: Move {
    if trip.allows(rival) and points_for(trip, rival) == points_for(trip, chosen) {
      candidates.has(rival)
    }
  }

  prove every rival in candidates { appeal(trip, rival, mood) <= appeal(trip, chosen, mood) }
  chosen
}

fn appeal(trip: Trip, move: Move, mood: Mood) -> Int {
  match mood {
    :sweet => reply_points(trip, move).count(reply => reply > 0)
    :bored => 0
    :sly => -(reply_points(trip, move).max() else 0)
  }
}

// What each of the other sibling's pushes would score after this one.
fn reply_points(trip: Trip, move: Move) -> List<Int> {
  var next = copy trip
  next.play(move)
  if next.is_over() { return [] }
  all_pushes(next.lap().size).map(reply => points_for(next, reply))
}
