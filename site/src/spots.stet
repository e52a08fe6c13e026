// Where each tile is drawn. Tiles stay in order of id, so each keeps its element as it moves.

import ./seat { Seat, Side, Tile }

pub type Spot = row(place: Int) | lap(side: Side, place: Int)

pub data Placed { key id: Int, tile: Tile, spot: Spot }

pub fn at_rest(seat: Seat) -> List<Placed> {
  var placed = List<Placed>()
  for place, tile in seat.row { placed.push(Placed { id: tile.id, tile, spot: :row(place) }) }

  for side in Side.all {
    for place, tile in seat.lap(side) {
      placed.push(Placed { id: tile.id, tile, spot: :lap(side, place) })
    }
  }

  placed.sorted_by(each => each.id)
}
