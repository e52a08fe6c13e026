// Who has their reach, and the places in the row that they can reach over to.

import ./commentary
import ./game
import ./keyboard
import ./seat { Side, spell }

pub view ReachLabel(side: Side) {
  <p class="reach {side.name}" class.ready={game.trip.has_reach(side)}>
    {commentary.reach_label(game.trip, side)}
  </p>
}

// These are clear, and lie over the row's tiles. They take a tap even when it can't line up a
// reach, so that the news can say why.
pub view RowPlaces() {
  if game.trip.has_reaches {
    <div class="places" class.open={game.can_aim} role="group" aria-label="Places to reach over to">
      for target, tile in game.trip.seat.row key target {
        <button
          class="plain place"
          aria-label="Place {target + 1}, {spell([tile])}"
          aria-pressed={game.picks.target() == target}
          disabled={not game.can_pick}
          on.click={
            game.toggle_target(target)
            keyboard.focus_move_button_after(event)
          }
        >
          <span class="number">{target + 1}</span>
        </button>
      }
    </div>
  }
}
