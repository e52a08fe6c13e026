// The tiles that a player has picked from their lap, and any place to reach for, but not yet
// played.

import ./seat { Move }

pub type Picks { pub readonly move: Move? = none }

pub fn Picks.new(move: Move? = none) -> Picks { Picks { move } }

pub fn Picks.places(self) -> List<Int> { @move?.places() else [] }

// The place in the row that the picked tile would be put on.
pub fn Picks.target(self) -> Int? {
  if @move is some(:reach(_, target)) { target } else { none }
}

// Picks a tile, or puts it back if it's picked already. A third tile replaces the second, which
// makes it quick to try one letter after another.
pub fn Picks.toggle(edit self, place: Int) {
  @move = match @move {
    none => :one(place)
    some(:one(first) | :reach(first, _)) if first == place => none
    some(:one(first) | :reach(first, _)) => :two(first, place)
    some(:two(first, second)) if first == place => :one(second)
    some(:two(first, second)) if second == place => :one(first)
    some(:two(first, _)) => :two(first, place)
  }
}

// Aims the one picked tile at a place in the row. If it's aimed there already, it's a push again.
pub fn Picks.toggle_target(edit self, target: Int) {
  [place] = @places() else return
  @move = if @target() == target { :one(place) } else { :reach(place, target) }
}

pub fn Picks.swap(edit self) {
  if @move is some(:two(first, second)) { @move = :two(second, first) }
}

test "however tiles are toggled, the picks are a push that fits the lap" (taps: List<u8>) {
  var picks = Picks()
  for tap in taps {
    place = Int(tap % 4)
    was_picked = picks.places().has(place)
    picks.toggle(place)
    expect picks.places().has(place) != was_picked
    expect picks.move?.fits(4) else true
  }
}
