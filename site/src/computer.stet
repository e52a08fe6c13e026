// The computer's choice of push. It always takes the most points on offer, and its mood only
// decides between pushes that score the same.

import random
import ./scoring { points }
import ./seat { Push }
import ./trip { Trip, Turn }

pub table Mood | label: Str | habit: Str {
  sweet        | "Sweet"    | "Tries to leave a word for you."
  bored        | "Bored"    | "Doesn't look ahead."
  sly          | "Sly"      | "Leaves you as little as it can."
}

pub fn all_pushes(lap_size: Size) -> List<Push> {
  claim every push: Push { result.has(push) == push.fits(lap_size) }

  var pushes = List<Push>()
  for first in 0..lap_size {
    for second in 0..lap_size {
      invariant every push: Push {
        pushes.has(push) == (push.fits(lap_size) and comes_before(push, first, second))
      }

      pushes.push(if first == second { :one(first) } else { :two(first, second) })
    }
  }

  pushes
}

// The order in which `all_pushes` lists them.
spec fn comes_before(push: Push, first: Int, second: Int) -> Bool {
  match push {
    :one(a) => a < first or (a == first and a < second)
    :two(a, b) => a < first or (a == first and b < second)
  }
}

fn points_for(trip: Trip, push: Push) -> Int {
  require trip.allows(push)

  points(trip.preview(push).word)
}

// The pushes that tie for the most points. If no word can be made, that's all of them.
pub fn best_pushes(trip: Trip) -> List<Push> {
  require not trip.is_over()
  claim result.size > 0
  claim every best in result {
    trip.allows(best) and every push: Push {
      if trip.allows(push) { points_for(trip, push) <= points_for(trip, best) }
    }
  }

  claim every push: Push {
    if trip.allows(push) and points_for(trip, push) == points_for(trip, result[0]) {
      result.has(push)
    }
  }

  pushes = all_pushes(trip.lap().size)
  most = pushes.map(push => points_for(trip, push)).max() else panic("a lap is never empty")
  pushes.filter(push => points_for(trip, push) == most)
}

// A turn that scores as much as any can, or none if the trip is over.
pub fn best_turn(trip: Trip) -> Turn? {
  claim (result is none) == trip.is_over()
  claim if result is some(best) {
    trip.allows(best.push) and best == trip.preview(best.push) and every push: Push {
      if trip.allows(push) { points(trip.preview(push).word) <= points(best.word) }
    }
  }

  if trip.is_over() { return none }
  trip.preview(best_pushes(trip)[0])
}

// The same seed gives the same choice.
pub fn choose(trip: Trip, mood: Mood, seed: Int) -> Push {
  require not trip.is_over()
  claim trip.allows(result)

  // The computer never overlooks a word, or settles for a shorter one.
  claim every push: Push {
    if trip.allows(push) {
      points(trip.preview(push).word) <= points(trip.preview(result).word)
    }
  }

  // No push that scores as much would suit its mood better.
  claim every rival: Push {
    if trip.allows(rival) and points_for(trip, rival) == points_for(trip, result) {
      appeal(trip, rival, mood) <= appeal(trip, result, mood)
    }
  }

  var candidates = best_pushes(trip), rng = random.new(seed)
  rng.shuffle(edit candidates)
  chosen = candidates.max_by(push => appeal(trip, push, mood)) else panic("there's always a push")
  prove every rival: Push {
    if trip.allows(rival) and points_for(trip, rival) == points_for(trip, chosen) {
      candidates.has(rival)
    }
  }

  prove every rival in candidates { appeal(trip, rival, mood) <= appeal(trip, chosen, mood) }
  chosen
}

fn appeal(trip: Trip, push: Push, mood: Mood) -> Int {
  match mood {
    :sweet => reply_points(trip, push).count(reply => reply > 0)
    :bored => 0
    :sly => -(reply_points(trip, push).max() else 0)
  }
}

// What each of the other sibling's pushes would score after this one.
fn reply_points(trip: Trip, push: Push) -> List<Int> {
  var next = copy trip
  next.play(push)
  if next.is_over() { return [] }
  all_pushes(next.lap().size).map(reply => points_for(next, reply))
}
