// A game as it's saved: the deal, the road, the words that count and the moves so far. Everything
// else is worked out by playing those again, so a saved game can't hold a score that the rules
// wouldn't give.

import json { Json }
import ./computer { Mood }
import ./deal { Destination }
import ./dictionary { Vocabulary, WordList }
import ./seat { Move, Seat, Side, spell }
import ./trip { Stretch, Trip, same_moves_same_turns, side_at }

const reveals_each = 3

pub type Opponent = friend | computer(mood: Mood)

pub data Settings { opponent: Opponent = :computer(:sweet), destination: Destination = :grandma }

// The computer, if it's playing, is always the right sibling.
pub fn Settings.mood(self, side: Side) -> Mood? {
  if side == :right and @opponent is :computer(mood) { mood } else { none }
}

pub data Record {
  settings: Settings,
  left: Text,
  row: Text,
  right: Text,
  road: List<Stretch>,
  moves: List<Move> = [],
  // The turns on which a player was shown the best word.
  revealed: List<Int> = [],
  // A game that names no list was saved when there was only one.
  word_list: WordList = :first,
  // A game that doesn't say began before a sibling could reach over.
  has_reaches: Bool = false,
  // The family's words as they were at the deal, so that a later change to them rescores nothing.
  words_at_deal: List<Text> = [],
}

// Games that people have saved use these names. "pushes" dates from when every move was one.
Record is Json { moves as "pushes", words_at_deal as "our_words" }

// Whether this is a trip of just the record's seat, road, words, reaches and moves.
pub spec fn Record.describes(self, trip: Trip) -> Bool {
  Seat.of(@left, @row, @right) == trip.start
    and trip.road == @road
    and trip.vocabulary == Vocabulary { list: @word_list, words_at_deal: @words_at_deal }
    and trip.has_reaches == @has_reaches
    and trip.turns.size == @moves.size
    and every number, turn in trip.turns { turn.move == @moves[number] }
}

pub fn Record.new(settings: Settings, seed: Int, words_at_deal: [Text]) -> Record {
  claim result.settings == settings and result.moves.is_empty() and result.revealed.is_empty()
  claim result.word_list == dictionary.newest and result.words_at_deal == words_at_deal
  claim result.has_reaches
  claim deal.is_fair_road(result.road, settings.destination)
  claim result.replay() is some(trip) and deal.is_fresh_deal(trip, words_at_deal)

  dealt = deal.new_trip(settings.destination, seed, words_at_deal)
  Record {
    settings,
    left: spell(dealt.seat.left),
    row: spell(dealt.seat.row),
    right: spell(dealt.seat.right),
    road: dealt.road,
    word_list: dealt.vocabulary.list,
    has_reaches: dealt.has_reaches,
    words_at_deal: dealt.vocabulary.words_at_deal,
  }
}

// This is none if the record breaks the rules, as one that was edited by hand might.
pub fn Record.replay(self) -> Trip? {
  claim if result is some(trip) { @describes(trip) }

  // No trip that was really played is refused, or comes back changed.
  claim every played: Trip {
    if @describes(played) and played.start.left.size > 0 and played.road.size > 0 {
      result == played
    }
  }

  start = try Seat.of(@left, @row, @right)
  if start.left.is_empty() or @road.is_empty() { return none }

  vocabulary = Vocabulary { list: @word_list, words_at_deal: @words_at_deal }
  var trip = Trip(start, @road, vocabulary, @has_reaches)
  for number, move in @moves {
    invariant Seat.of(@left, @row, @right) == trip.start and trip.road == @road
    invariant trip.vocabulary == vocabulary and trip.has_reaches == @has_reaches
    invariant trip.turns.size == number
    invariant every earlier, turn in trip.turns { turn.move == @moves[earlier] }

    prove every played: Trip {
      if @describes(played) { trip.allows(move) }
    } by {
      same_moves_same_turns(trip, played, number)
    }

    if not trip.allows(move) { return none }
    trip.play(move)
  }

  prove every played: Trip {
    if @describes(played) { trip.turns == played.turns }
  } by {
    same_moves_same_turns(trip, played, @moves.size)
  }

  trip
}

// The left sibling has the even turns.
pub spec fn Record.reveals_used(self, side: Side) -> Int {
  @revealed.count(turn => (turn % 2 == 0) == (side == :left))
}

pub fn Record.reveals_left(self, side: Side) -> Int {
  claim result == 3 - @reveals_used(side)

  reveals_each - @revealed.count(turn => side_at(turn) == side)
}

// Seeing the same turn's word a second time costs nothing.
pub fn Record.may_reveal(self) -> Bool {
  claim result == (@revealed.has(@moves.size) or @reveals_used(side_at(@moves.size)) < 3)

  @revealed.has(@moves.size) or @reveals_left(side_at(@moves.size)) > 0
}

// Counts this turn's word as shown. It returns false if the sibling has had their share.
pub fn Record.spend_reveal(edit self) -> Bool {
  spec turn = (old @moves).size
  spec is_charged = result and not (old @revealed).has(turn)
  claim result == old @may_reveal()
  claim @revealed == if is_charged { old @revealed + [turn] } else { old @revealed }
  claim identical(self, Record { ..old self, revealed: @revealed })

  // Nobody is shown a fourth word, or pays for their sibling's.
  claim every side: Side {
    if old @reveals_used(side) <= 3 { @reveals_used(side) <= 3 }
  }

  claim @reveals_used(side_at(turn).other) == (old self).reveals_used(side_at(turn).other)

  if not @may_reveal() { return false }
  if not @revealed.has(@moves.size) { @revealed.push(@moves.size) }
  true
}

pub fn read_record(text: Str) -> Record? {
  claim if result is some(record) {
    record.replay() is not none and json.try_decode<Record>(text) == record
  }

  record = try json.try_decode<Record>(text)
  if record.replay() is none { none } else { record }
}

pub proof fn a_playable_game_reads_back(record: Record) {
  claim if record.replay() is not none { read_record(json.encode(record)) == record }
}
