// The two lines on the backrest that show where the letters would land.

import ./game
import ./outlook { Outlook, outlooks }
import ./seat { spell }

pub view Planner() {
  live is_inviting = game.can_aim and not game.is_reaching

  <div class="planner {game.trip.side().name}">
    if game.can_pick {
      <p class="caption" class.inviting={@is_inviting}>
        if @is_inviting {
          "To reach over, tap a place in the row or type 1 to 9"
        } else {
          "How the row will read after "
          if game.is_reaching { "the reach" } else { "one tile or two" }
          if game.trip.bend() is not none { ", and the bend" }
        }
      </p>
      // A reach's line takes over the first line's element, so that it doesn't fade in.
      for order, each in outlooks(game.trip, game.picks) key order { <Line outlook={each}/> }
    }
  </div>
}

view Line(outlook: Outlook) {
  letters = outlook.row.map(cell => cell.map(tile => spell([tile])) else "?")
  move = match outlook.kind {
    :push(tiles) => tiles.with_noun("tile", "tiles")
    :reach => "the reach"
  }

  <div
    class="line"
    class.chosen={outlook.is_chosen}
    role="img"
    aria-label="With {move}: {letters.join("").replace("?", " blank ")}"
  >
    for place, cell in outlook.row key place {
      <span class.blank={cell is none} class.scores={outlook.word?.covers(place) else false}>
        {letters[place]}
      </span>
    }
  </div>
}
