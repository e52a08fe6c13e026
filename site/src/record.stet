// A game as it's saved: the deal, the road and the pushes so far. Everything else is worked out
// by playing those again, so a saved game can't hold a score that the rules wouldn't give.

import json { Json }
import ./computer { Mood }
import ./deal { Destination }
import ./seat { Push, Seat, Side, spell }
import ./trip { Stretch, Trip, side_at }

const reveals_each = 3

pub type Opponent = friend | computer(mood: Mood)

pub data Settings { opponent: Opponent = :computer(:sweet), destination: Destination = :grandma }

// The computer, if it's playing, is always the right sibling.
pub fn Settings.mood(self, side: Side) -> Mood? {
  if side == :right and @opponent is :computer(mood) { mood } else { none }
}

pub data Record {
  settings: Settings,
  left: Text,
  row: Text,
  right: Text,
  road: List<Stretch>,
  pushes: List<Push> = [],
  // The turns on which a player was shown the best word.
  revealed: List<Int> = [],
}

Record is Json

pub fn Record.new(settings: Settings, seed: Int) -> Record {
  dealt = deal.new_trip(settings.destination, seed)
  Record {
    settings,
    left: spell(dealt.seat.left),
    row: spell(dealt.seat.row),
    right: spell(dealt.seat.right),
    road: dealt.road,
  }
}

// This is none if the record breaks the rules, as one that was edited by hand might.
pub fn Record.replay(self) -> Trip? {
  start = try Seat.of(@left, @row, @right)
  if start.left.is_empty() or @road.is_empty() { return none }

  var trip = Trip(start, @road)
  for push in @pushes {
    if not trip.allows(push) { return none }
    trip.play(push)
  }

  trip
}

pub fn Record.reveals_left(self, side: Side) -> Int {
  reveals_each - @revealed.count(turn => side_at(turn) == side)
}

// Seeing the same turn's word a second time costs nothing.
pub fn Record.may_reveal(self) -> Bool {
  @revealed.has(@pushes.size) or @reveals_left(side_at(@pushes.size)) > 0
}

pub fn Record.note_reveal(edit self) {
  if not @revealed.has(@pushes.size) { @revealed.push(@pushes.size) }
}

pub fn read_record(text: Str) -> Record? {
  record = try json.try_decode<Record>(text)
  if record.replay() is none { none } else { record }
}
