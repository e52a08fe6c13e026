// Where each tile is drawn, at rest and at each beat of a turn.

import ./seat { Move, Seat, Side, Tile, row_size }
import ./trip { Turn }

// A place in the row can be off either end, for a tile that's about to go on or has just come off.
// A tile that's lined up keeps its place in the lap, where a phone shows a push's tiles.
pub type Spot =
  | row(place: Int)
  | lap(side: Side, place: Int)
  | beside_row(side: Side, lap_place: Int, row_place: Int)
  | above_row(side: Side, lap_place: Int, target: Int)

pub data Placed { key id: Int, tile: Tile, spot: Spot }

pub table Beat | length: Duration {
  lining_up    | 700ms
  shoving      | 400ms
  dropping     | 450ms
  bending      | 900ms
}

// The tiles are in order of id, so that each keeps its element and glides to its next spot.
pub fn at_rest(seat: Seat) -> List<Placed> {
  claim is_permutation(result.map(each => each.tile), seat.tiles())
  claim every each in result {
    match each.spot {
      :row(place) => seat.row.get(place) == each.tile
      :lap(side, place) => seat.lap(side).get(place) == each.tile
      :beside_row(_, _, _) | :above_row(_, _, _) => false
    }
  }

  var placed = List<Placed>()
  for place, tile in seat.row {
    invariant placed.map(each => each.tile) == seat.row[..place]

    placed.push(Placed { id: tile.id, tile, spot: :row(place) })
  }

  for done, side in Side.all {
    invariant placed.map(each => each.tile)
      == seat.row
        + (if done > 0 { seat.left } else { [] })
        + (if done > 1 { seat.right } else { [] })

    for place, tile in seat.lap(side) {
      placed.push(Placed { id: tile.id, tile, spot: :lap(side, place) })
    }
  }

  placed.sorted_by(each => each.id)
}

// The tiles of a push wait just off the end of the row, and a reach's hovers above its place.
pub fn lined_up(seat: Seat, side: Side, move: Move) -> List<Placed> {
  claim is_permutation(result.map(each => each.tile), seat.tiles())

  places = move.places()
  first_row_place = if side == :left { -places.size } else { row_size }
  var placed = at_rest(seat)
  for edit each in placed {
    :lap(owner, place) = each.spot else continue
    if owner == side and places.find(place) is some(order) {
      each.spot = match move {
        :reach(_, target) => :above_row(side, place, target)
        :one(_) | :two(_, _) => :beside_row(side, place, first_row_place + order)
      }
    }
  }

  placed
}

fn shoved(seat: Seat, side: Side, move: Move) -> List<Placed> {
  shift = move.places().size * if side == :left { 1 } else { -1 }
  var placed = lined_up(seat, side, move)
  for edit each in placed {
    if each.spot is :row(place) | :beside_row(_, _, place) { each.spot = :row(place + shift) }
  }

  placed
}

// The tile comes down on its place, and the one that lay there leaves for the other lap.
fn knocked(seat: Seat, side: Side, move: Move, target: Int) -> List<Placed> {
  var placed = lined_up(seat, side, move)
  for edit each in placed {
    if each.spot == :row(target) { each.spot = :lap(side.other, seat.lap(side.other).size) }
    if each.spot is :above_row(_, _, _) { each.spot = :row(target) }
  }

  placed
}

pub fn during(before: Seat, turn: Turn, beat: Beat) -> List<Placed> {
  // No tile vanishes or is doubled, even for a moment.
  claim if is_permutation(turn.seat.tiles(), before.tiles()) {
    is_permutation(result.map(each => each.tile), before.tiles())
  }

  match beat {
    :lining_up => lined_up(before, turn.side, turn.move)
    :shoving => match turn.move {
      :reach(_, target) => knocked(before, turn.side, turn.move, target)
      else => shoved(before, turn.side, turn.move)
    }
    :dropping => at_rest(before.after(turn.side, turn.move))
    :bending => at_rest(turn.seat)
  }
}
