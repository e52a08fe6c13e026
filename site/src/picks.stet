// The tiles that a player has picked from their lap, but not yet pushed.

import ./seat { Push }

pub type Picks { pub readonly push: Push? = none }

pub fn Picks.new(push: Push? = none) -> Picks { Picks { push } }

pub fn Picks.places(self) -> List<Int> { @push?.places() else [] }

// Picks a tile, or puts it back if it's picked already. A third tile replaces the second, which
// makes it quick to try one letter after another.
pub fn Picks.toggle(edit self, place: Int) {
  @push = match @push {
    none => :one(place)
    some(:one(first)) if first == place => none
    some(:one(first)) => :two(first, place)
    some(:two(first, second)) if first == place => :one(second)
    some(:two(first, second)) if second == place => :one(first)
    some(:two(first, _)) => :two(first, place)
  }
}

pub fn Picks.swap(edit self) {
  if @push is some(:two(first, second)) { @push = :two(second, first) }
}

test "however tiles are toggled, the picks are a push that fits the lap" (taps: List<u8>) {
  var picks = Picks()
  for tap in taps {
    place = Int(tap % 4)
    was_picked = picks.places().has(place)
    picks.toggle(place)
    expect picks.places().has(place) != was_picked
    expect picks.push?.fits(4) else true
  }
}
