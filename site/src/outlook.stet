// How the row would read after a push of one tile, or of two, with blanks for tiles not yet picked.
// Once a reach is lined up, there's just the line for that.

import ./picks { Picks }
import ./scoring { Word }
import ./seat { Move, Tile }
import ./trip { Trip, Turn }

pub data Outlook { key count: Int, row: List<Tile?>, is_chosen: Bool, word: Word? }

pub fn outlooks(trip: Trip, picks: Picks) -> List<Outlook> {
  // A line without blanks promises just what the picked tiles would do.
  claim every line in result {
    if line.is_chosen {
      picks.move is some(move) and trip.allows(move) and shows(line, trip.preview(move))
    } else {
      line.word is none
    }
  }

  claim if picks.move is some(move) and trip.allows(move) {
    any line in result { line.is_chosen }
  }

  if picks.move is some(move) and move.is_reach() {
    if not trip.allows(move) { return [] }
    turn = trip.preview(move)
    row = turn.seat.row.map(tile => some(tile))
    return [Outlook { count: 1, row, is_chosen: true, word: turn.word }]
  }

  [1, 2].filter_map(count => outlook(trip, picks, count))
}

spec fn shows(line: Outlook, turn: Turn) -> Bool {
  line.word == turn.word and line.row == turn.seat.row.map(tile => some(tile))
}

fn outlook(trip: Trip, picks: Picks, count: Int) -> Outlook? {
  proved require 1 <= count <= 2 and picks.move is not some(:reach(_, _))
  claim if picks.move is some(move) and move.places().size == count {
    if trip.allows(move) {
      result is some(line) and line.is_chosen and shows(line, trip.preview(move))
    } else {
      result is none
    }
  } else {
    if result is some(line) { not line.is_chosen and line.word is none }
  }

  picked = picks.places()
  known = if picked.size <= count { picked } else { picked[..0] }

  // Any tiles can stand in for the blanks. The newest are used, since a bend takes the oldest.
  var places = List<Int>(), stand_ins = List<Tile>()
  places.extend(known)
  for place, tile in reverse trip.lap() {
    invariant places.size == known.size + stand_ins.size and places.size <= count
    invariant if known.size == count { places == known }

    if places.size == count or places.has(place) { continue }
    places.push(place)
    stand_ins.push(tile)
  }

  if places.size < count { return none }
  move: Move = if count == 1 { :one(places[0]) } else { :two(places[0], places[1]) }
  if not trip.allows(move) { return none }

  turn = trip.preview(move)
  Outlook {
    count,
    row: turn.seat.row.map(tile => if stand_ins.has(tile) { none } else { some(tile) }),
    is_chosen: stand_ins.is_empty(),
    word: if stand_ins.is_empty() { turn.word } else { none },
  }
}

// The tile that the coming bend would shake into the row. A move always comes first, so until one
// is picked, a push of the newest tile stands in for it.
pub fn loose_tile(trip: Trip, picks: Picks) -> Tile? {
  toward = try trip.bend()
  move = picks.move else Move.one(trip.lap().size - 1)
  if not trip.allows(move) { return none }
  row = trip.preview(move).seat.row
  if toward == :right { row.first() } else { row.last() }
}
