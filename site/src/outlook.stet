// How the row would read after a push of one tile, or of two, with blanks for tiles not yet picked.
// Once a reach is lined up, there's just the line for that.

import ./picks { Picks }
import ./scoring { Word }
import ./seat { Move, Tile }
import ./trip { Trip, Turn }

pub type MoveKind = push(tiles: Int) | reach

// A line is chosen if it's for just the tiles that are picked, and so has no blanks.
pub data Outlook { kind: MoveKind, row: List<Tile?>, is_chosen: Bool, word: Word? }

pub fn outlooks(trip: Trip, picks: Picks) -> List<Outlook> {
  // A line without blanks promises just what the picked tiles would do.
  claim every line in result {
    if line.is_chosen {
      picks.move is some(move) and trip.allows(move) and shows(line, trip.preview(move))
    } else {
      line.word is none
    }
  }

  claim if picks.move is some(move) and trip.allows(move) {
    any line in result { line.is_chosen }
  }

  lines: List<Outlook?> = match picks.move {
    none => [with_blanks(trip, [], blanks: 1), with_blanks(trip, [], blanks: 2)]
    some(:one(place)) => [chosen(trip, :one(place)), with_blanks(trip, [place], blanks: 1)]
    some(:two(first, second)) => [
      with_blanks(trip, [], blanks: 1),
      chosen(trip, :two(first, second)),
    ]
    some(:reach(place, target)) => [chosen(trip, :reach(place, target))]
  }

  lines.filter_map(line => line)
}

spec fn shows(line: Outlook, turn: Turn) -> Bool {
  line.word == turn.word and line.row == turn.seat.row.map(tile => some(tile))
}

fn chosen(trip: Trip, move: Move) -> Outlook? {
  claim (result is none) == not trip.allows(move)
  claim if result is some(line) { line.is_chosen and shows(line, trip.preview(move)) }

  if not trip.allows(move) { return none }
  turn = trip.preview(move)
  Outlook {
    kind: if move.is_reach() { :reach } else { :push(move.places().size) },
    row: turn.seat.row.map(tile => some(tile)),
    is_chosen: true,
    word: turn.word,
  }
}

// A push of the picked tiles and this many more. It's none if the lap hasn't enough.
fn with_blanks(trip: Trip, picked: [Int], blanks: Int) -> Outlook? {
  claim if result is some(line) { not line.is_chosen and line.word is none }

  // Any tiles can stand in for the blanks. The newest are used, since a bend takes the oldest.
  var places = List<Int>(), stand_ins = List<Tile>()
  places.extend(picked)
  for place, tile in reverse trip.lap() {
    if stand_ins.size == blanks or places.has(place) { continue }
    places.push(place)
    stand_ins.push(tile)
  }

  if stand_ins.size < blanks { return none }
  move: Move = if places.size == 1 { :one(places[0]) } else { :two(places[0], places[1]) }
  if not trip.allows(move) { return none }

  Outlook {
    kind: :push(places.size),
    row: trip.preview(move).seat.row
      .map(tile => if stand_ins.has(tile) { none } else { some(tile) }),
    is_chosen: false,
    word: none,
  }
}

// The tile that the coming bend would shake into the row. A move always comes first, so until one
// is picked, a push of the newest tile stands in for it.
pub fn loose_tile(trip: Trip, picks: Picks) -> Tile? {
  toward = try trip.bend()
  move = picks.move else Move.one(trip.lap().size - 1)
  if not trip.allows(move) { return none }
  row = trip.preview(move).seat.row
  if toward == :right { row.first() } else { row.last() }
}
