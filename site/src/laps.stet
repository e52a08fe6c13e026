// The trays on the siblings' laps, and the buttons between them.

import icons { Icon }
import ./arrival
import ./commentary { name }
import ./game
import ./keyboard
import ./seat { Side, spell }

// The tiles are drawn over this by `Tiles`, so that they can move freely. Each has a button
// underneath, which stays in the lap while the tile is picked.
pub view Lap(side: Side) {
  live is_active = game.can_pick and game.trip.side() == side

  <div
    class="lap {side.name}"
    class.active={@is_active}
    role="group"
    aria-label="{name(side)}'s lap"
  >
    for place, tile in game.trip.seat.lap(side) key place {
      <button
        class="plain socket"
        disabled={not @is_active}
        aria-pressed={@is_active and game.picks.places().has(place)}
        on.click={
          game.toggle_pick(place)
          keyboard.focus_move_button_after(event)
        }
      >
        {spell([tile])}
      </button>
    }
  </div>
}

pub view Controls() {
  <div class="controls {game.trip.side().name}">
    if game.trip.is_over() {
      <button class="plain major scoring" on.click={arrival.open_result()}>"Result"</button>
    } else {
      <TurnButtons/>
      <HintButton/>
    }
  </div>
}

view TurnButtons() {
  <button
    id="move-button"
    class="plain major"
    class.scoring={game.planned?.word is not none}
    disabled={game.planned is none}
    on.click={game.play_picks()}
  >
    {commentary.button_label(game.is_reaching)}
    if not game.is_reaching {
      <Icon
        name={if game.trip.side() == :left { icons.arrow_big_right } else { icons.arrow_big_left }}
      />
    }
  </button>
  <button
    class="plain minor"
    disabled={game.picks.places().size < 2}
    on.click={
      game.swap_picks()
      keyboard.focus_move_button_after(event)
    }
  >
    <Icon name={icons.arrow_left_right}/>
    "Swap"
  </button>
}

// The first press says how long the best word is, and the second lines up its tiles.
view HintButton() {
  live is_asked = game.hint is not none

  <button
    class="plain minor"
    aria-label={if @is_asked { "Show it, {game.reveals_left} left" } else { "Hint" }}
    disabled={if @is_asked { not game.can_reveal } else { not game.can_pick }}
    on.click={
      // A double click on Hint mustn't go on to spend a Show it.
      if event.click_count > 1 { return }
      if @is_asked { game.reveal_hint() } else { game.ask_for_hint() }
      keyboard.focus_move_button_after(event)
    }
  >
    if @is_asked {
      "Show it"
      <span class="count">{game.reveals_left}</span>
    } else {
      <Icon name={icons.lightbulb}/>
      "Hint"
    }
  </button>
}
