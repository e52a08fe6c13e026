// Playing by typing. Each key leaves the focus on the move button, which says Push or Reach over,
// so that Enter doesn't press another.

import browser
import widgets/shortcuts { Command, Listener }
import ./game
import ./seat { Letter, Tile, row_size, spell }

type Key = letter(Letter) | target(Int) | take_back | swap

var listener = Listener()

live letter_commands = game.trip.lap().flat_map(tile => commands_for(tile))

live target_commands = List.filled_by(row_size, target => Command {
  id: Key.target(target),
  label: "Reach for place {target + 1}",
  keys: "{target + 1}",
})

live commands = @letter_commands + @target_commands + [
  Command { id: Key.take_back, label: "Put a tile back", keys: "backspace" },
  Command { id: Key.swap, label: "Swap the two tiles", keys: "left" },
  Command { id: Key.swap, label: "Swap the two tiles", keys: "right" },
]

// The tiles are in capitals, so some people will hold Shift.
fn commands_for(tile: Tile) -> List<Command<Key>> {
  letter = spell([tile])
  ["", "shift+"].map(modifier => Command {
    id: Key.letter(tile.letter),
    label: "Pick {letter}",
    keys: "{modifier}{letter.lower_ascii()}",
  })
}

pub fn press(event: KeyEvent) {
  if not game.can_pick or event.repeat { return }

  // A click on anything but a control leaves nothing focused, and then Enter comes to the page.
  if event.key == "Enter" and event.target_is_self { return game.play_picks() }

  key = @listener.press(event, @commands) else return
  match key {
    :letter(letter) => pick_letter(letter)
    :target(target) => game.toggle_target(target)
    :take_back => take_back()
    :swap => game.swap_picks()
  }

  focus_move_button()
}

fn take_back() {
  if game.picks.target() is some(target) { return game.toggle_target(target) }
  if game.picks.places().last() is some(place) { game.toggle_pick(place) }
}

// Picks another tile with this letter, or puts one back if they're all picked.
fn pick_letter(letter: Letter) {
  lap = game.trip.lap()
  places = List.filled_by(lap.size, place => place).filter(place => lap[place].letter == letter)
  free = places.first_where(place => not game.picks.places().has(place))
  game.toggle_pick(free else places.last() else return)
}

// After a click with the pointer, Enter should make the move. Someone who tabbed to a button and
// pressed it keeps their place.
pub fn focus_move_button_after(click: PointerEvent) {
  if click.click_count > 0 { focus_move_button() }
}

// `Window.focus` would scroll to it, and on a short screen that moves the lap between two taps.
action focus_move_button() {
  restart if running

  // It can't take the focus until it's drawn as enabled.
  await next_draw()
  if document.get_element_by_id("move-button") is some(button) {
    button.focus(prevent_scroll: true)
  }
}
