// The tiles themselves. The styles work out each one's position from its place.

import ./game
import ./seat { spell }
import ./spots { Placed }

pub view Tiles() {
  <div role="img" aria-label="The row reads {spell(game.trip.seat.row)}">
    for placed in spots.at_rest(game.trip.seat) { <TileFace placed={placed}/> }
  </div>
}

view TileFace(placed: Placed) {
  (area, place) = match placed.spot {
    :row(at) => ("row", at)
    :lap(side, at) => (side.name, at)
  }

  <div class="tile" data-area={area} data-place={place} style.--place={place}>
    {spell([placed.tile])}
  </div>
}
