// The game that's being played.

import storage
import ./picks { Picks }
import ./record { Record, Settings, read_record }
import ./seat { Push }
import ./trip { Turn }

var first_game = Record(Settings {}, Random.below(1_000_000_000))

live saved =
  storage.slot("game", @first_game, from_text: read_record, on.outside_change: forget_turn())

pub var picks = Picks()

pub live trip = @saved.value.replay() else panic("only playable games are read or saved")
pub live can_pick = not @trip.is_over()

// What the tiles that are picked would do.
pub live planned: Turn? = match @picks.push {
  some(push) if @trip.allows(push) => @trip.preview(push)
  else => none
}

pub fn toggle_pick(place: Int) {
  if @can_pick { @picks.toggle(place) }
}

pub fn swap_picks() { @picks.swap() }

pub fn push_picks() {
  if @planned is some(turn) { play(turn.push) }
}

fn play(push: Push) {
  // Another tab may have played this turn already, and then the push is for a seat that's gone.
  expected = @saved.value
  @saved.change(it => if it == expected { it.pushes.push(push) })
  @picks = Picks()
}

fn forget_turn() { @picks = Picks() }
