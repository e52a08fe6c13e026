// Looks back over a trip for the words that got away.

import ./computer
import ./scoring { points }
import ./seat { Side }
import ./trip { Trip }

pub data Miss { turn_number: Int, side: Side, word: Text, needs_reach: Bool = false }

// The turns on which a longer word was there for the taking. A word is listed just once for each
// sibling, and not at all if they went on to score it.
pub fn misses(finished: Trip) -> List<Miss> {
  var trip = Trip(finished.start, finished.road, finished.vocabulary, finished.has_reaches)
  var found = List<Miss>()
  for index, turn in finished.turns {
    if computer.best_turn(trip) is some(better)
        and better.word is some(best)
        and points(best) > points(turn.word) {
      is_listed = found.any(miss => miss.side == turn.side and miss.word == best.text)
      is_scored = finished.words(turn.side).any(word => word.text == best.text)
      if not is_listed and not is_scored {
        found.push(Miss {
          turn_number: index + 1,
          side: turn.side,
          word: best.text,
          needs_reach: better.move.is_reach(),
        })
      }
    }

    trip.play(turn.move)
  }

  found
}
