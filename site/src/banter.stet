// How each sibling takes what has just happened.

import ./scoring { points }
import ./seat { Side }
import ./trip { Trip }

pub type Expression = calm | thinking | straining | delighted | sulking | startled

const boasts: List<Text> = ["Ha!", "Too easy.", "Mine!", "Read it and weep.", "Did you see that?"]

const grumbles: List<Text> = [
  "Are we there yet?",
  "You're on my side!",
  "Move your elbow.",
  "I'm hungry.",
  "I meant to do that.",
  "Stop breathing my air.",
  "Look, a cow!",
]

// How a sibling looks between turns.
pub fn expression(trip: Trip, side: Side) -> Expression {
  pleased = if trip.is_over() {
    trip.leader()
  } else if trip.turns.last() is some(turn) and turn.word is not none {
    some(turn.side)
  } else {
    none
  }

  if pleased is some(winner) {
    return if winner == side { :delighted } else { :sulking }
  }

  if not trip.is_over() and trip.side() == side { :thinking } else { :calm }
}

// What the sibling who has just moved has to say about it.
pub fn remark(trip: Trip, side: Side) -> Text? {
  turn = try trip.turns.last()
  if turn.side != side { return none }
  match turn.word {
    some(word) if points(word) >= 6 => "{word.text}! Beat that."
    some(word) => "{word.text}! {boasts[trip.used.size % boasts.size]}"
    none => grumbles[trip.turns.size % grumbles.size]
  }
}
