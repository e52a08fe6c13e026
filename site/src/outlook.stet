// How the row would read after a push of one tile, or of two, with blanks for tiles not yet picked.

import ./picks { Picks }
import ./scoring { Word }
import ./seat { Push, Tile }
import ./trip { Trip }

pub data Outlook { key count: Int, row: List<Tile?>, is_chosen: Bool, word: Word? }

pub fn outlooks(trip: Trip, picks: Picks) -> List<Outlook> {
  [1, 2].filter_map(count => outlook(trip, picks.places(), count))
}

fn outlook(trip: Trip, picked: [Int], count: Int) -> Outlook? {
  known = if picked.size <= count { picked } else { picked[..0] }

  // Any tiles can stand in for the blanks. The newest are used, since a bend takes the oldest.
  var places = List<Int>(), stand_ins = List<Tile>()
  places.extend(known)
  for place, tile in reverse trip.lap() {
    if places.size == count or places.has(place) { continue }
    places.push(place)
    stand_ins.push(tile)
  }

  if places.size < count { return none }
  push: Push = if count == 1 { :one(places[0]) } else { :two(places[0], places[1]) }
  if not trip.allows(push) { return none }

  turn = trip.preview(push)
  Outlook {
    count,
    row: turn.seat.row.map(tile => if stand_ins.has(tile) { none } else { some(tile) }),
    is_chosen: stand_ins.is_empty(),
    word: if stand_ins.is_empty() { turn.word } else { none },
  }
}
