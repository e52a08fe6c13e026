// The tiles themselves. The styles work out each one's position from its place.

import ./game
import ./outlook { loose_tile }
import ./seat { spell }
import ./spots { Placed }

live placed = if game.playback is some(now) {
  spots.during(now.before.seat, now.turn, now.beat)
} else if game.planned is some(turn) {
  spots.lined_up(game.trip.seat, turn.side, turn.move)
} else {
  spots.at_rest(game.trip.seat)
}

live loose_id: Int? = if game.can_pick { loose_tile(game.trip, game.picks)?.id } else { none }

// The last word stops glowing once someone is planning the next.
live lit_word = if game.planned is none { game.fresh_word } else { none }

pub view Tiles() {
  <div role="img" aria-label="The row reads {spell(game.trip.seat.row)}">
    for each in @placed { <TileFace placed={each}/> }
  </div>
}

view TileFace(placed: Placed) {
  (area, place) = match placed.spot {
    :row(at) => ("row", at)
    :lap(side, at) | :beside_row(side, at, _) | :above_row(side, at, _) => (side.name, at)
  }

  row_place = if placed.spot is :beside_row(_, _, at) | :above_row(_, _, at) { at } else { place }

  // Only a tile that's lined up takes clicks. The keyboard uses its button in the lap.
  <div
    class="tile"
    role="presentation"
    class.held={placed.spot is :beside_row(_, _, _) | :above_row(_, _, _)}
    class.reaching={placed.spot is :above_row(_, _, _)}
    class.loose={@loose_id == placed.id}
    class.scored={area == "row" and (@lit_word?.covers(place) else false)}
    data-area={area}
    data-place={place}
    style.--place={place}
    style.--row-place={row_place}
    on.click={game.toggle_pick(place)}
  >
    {spell([placed.tile])}
  </div>
}
