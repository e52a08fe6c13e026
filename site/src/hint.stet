// What Hint tells a player, and the move that Show it lines up.

import ./computer
import ./scoring { points }
import ./seat { Move }
import ./trip { Trip, Turn }

// The two are the same turn, unless a reach beats every push.
pub data Hint { best: Turn, best_push: Turn }

// This is none if the trip is over.
pub fn hint_for(trip: Trip) -> Hint? {
  claim result?.best == computer.best_turn(trip)
  claim if result is some(hint) {
    push = hint.best_push
    trip.allows(push.move)
      and not push.move.is_reach()
      and push == trip.preview(push.move)
      and every move: Move {
        if trip.allows(move) and not move.is_reach() {
          points(trip.preview(move).word) <= points(push.word)
        }
      }
  }

  best = try computer.best_turn(trip)
  Hint { best, best_push: if best.move.is_reach() { computer.best_push(trip) } else { best } }
}
