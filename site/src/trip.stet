// A whole game: whose turn it is, what a turn does, and who has scored what.

import ./dictionary { Vocabulary }
import ./scoring { Word, longest_new_word, may_score, points }
import ./seat { Move, Seat, Side, Tile, spell }

// Each sibling has one reach, and one bend, in each leg of the road.
pub const turns_per_leg = 6

// The road has a stretch for each turn. A bend slides the row toward one side.
pub type Stretch = straight | bend(toward: Side)

// A turn that has been played, and the seat as it came to rest.
pub data Turn { side: Side, move: Move, seat: Seat, word: Word? }

pub type Trip {
  pub readonly vocabulary: Vocabulary,
  pub readonly has_reaches: Bool,
  pub readonly start: Seat,
  pub readonly road: List<Stretch>,
  pub readonly seat: Seat,
  pub readonly turns: List<Turn>,
  pub readonly used: List<Text>,
}
  // Tiles are never created or lost.
  claim is_permutation(@seat.tiles(), @start.tiles())
  // No word scores twice.
  claim @used == @turns.filter_map(turn => turn.word?.text)
  claim every later in 0..@used.size {
    every earlier in 0..later { @used[earlier] != @used[later] }
  }
  // Nobody reaches over twice in the same six turns, or at all in a trip without reaches.
  claim every later, turn in @turns {
    if turn.move is :reach(_, _) {
      @has_reaches and every earlier in 0..later {
        not is_reach_by(@turns[earlier], turn.side) or earlier / 6 != later / 6
      }
    }
  }
  // The sibling whose turn it is always has a tile to push.
  claim @seat.lap(side_at(@turns.size)).size > 0
  claim @turns.size <= @road.size
  // The siblings take turns, and the seat changes only by their moves and the road's bends.
  claim @seat == seat_before(@start, @turns, @turns.size)
  claim every number, turn in @turns {
    follows(seat_before(@start, @turns, number), number, @road[number], turn)
  }
  // Each turn's word was read by the trip's vocabulary, from the row that it left and the words
  // scored before it.
  claim every number, turn in @turns {
    turn.word == longest_new_word(
      @vocabulary,
      turn.seat.row,
      @turns[..number].filter_map(each => each.word?.text),
    )
  }

spec fn is_reach_by(turn: Turn, side: Side) -> Bool {
  turn.side == side and turn.move is :reach(_, _)
}

pub spec fn seat_before(start: Seat, turns: [Turn], number: Int) -> Seat {
  require 0 <= number <= turns.size

  if number == 0 { start } else { turns[number - 1].seat }
}

// Whether this turn, counting from 0, is one that could be played on this seat.
pub spec fn follows(seat: Seat, number: Int, stretch: Stretch, turn: Turn) -> Bool {
  turn.side == (if number % 2 == 0 { :left } else { :right })
    and turn.move.fits(seat.lap(turn.side).size)
    and turn.seat == match stretch {
      :straight => seat.after(turn.side, turn.move)
      :bend(toward) => seat.after(turn.side, turn.move).slid(toward)
    }
}

// The left sibling goes first.
pub fn side_at(turn: Int) -> Side {
  if turn % 2 == 0 { :left } else { :right }
}

pub fn Trip.new(
  take start: Seat,
  take road: List<Stretch>,
  vocabulary: Vocabulary,
  has_reaches: Bool,
) -> Trip {
  require start.left.size > 0
  claim result.start == start and result.seat == start and result.road == road
  claim result.vocabulary == vocabulary and result.has_reaches == has_reaches
  claim result.turns.is_empty() and result.used.is_empty()
  claim every side: Side { result.score(side) == 0 }

  Trip { vocabulary, has_reaches, start, road, seat: start, turns: [], used: [] }
}

pub fn Trip.side(self) -> Side { side_at(@turns.size) }
pub fn Trip.lap(self) -> [Tile] { @seat.lap(@side()) }
pub fn Trip.is_over(self) -> Bool { @turns.size == @road.size }

// Whether this sibling still has their reach for the six turns that the trip is in.
pub fn Trip.has_reach(self, side: Side) -> Bool {
  spec is_spent = any number, turn in @turns {
    is_reach_by(turn, side) and number / 6 == @turns.size / 6
  }

  claim result == (@has_reaches and @turns.size < @road.size and not is_spent)

  this_leg = @turns[@turns.size - @turns.size % turns_per_leg..]
  @has_reaches
    and not @is_over()
    and not this_leg.any(turn => turn.side == side and turn.move.is_reach())
}

// The turn, counting from 1, on which both siblings next get a reach. It's none if they never do.
pub fn Trip.next_reach(self) -> Int? {
  claim every number: Int {
    (result == number)
      == (@has_reaches
        and number % 6 == 1
        and @turns.size + 1 < number <= min(@turns.size + 7, @road.size))
  }

  next_leg = (@turns.size / turns_per_leg + 1) * turns_per_leg
  if @has_reaches and next_leg < @road.size { next_leg + 1 } else { none }
}

pub fn Trip.allows(self, move: Move) -> Bool {
  spec lap = if @turns.size % 2 == 0 { @seat.left } else { @seat.right }
  spec is_affordable = move is not :reach(_, _) or @has_reach(@side())
  claim result == (@turns.size < @road.size and move.fits(lap.size) and is_affordable)

  not @is_over() and move.fits(@lap().size) and (not move.is_reach() or @has_reach(@side()))
}

// The side that the row will slide toward after this turn's move, if there's a bend.
pub fn Trip.bend(self) -> Side? {
  claim every toward: Side {
    (result == toward) == (@road.get(@turns.size) == Stretch.bend(toward))
  }

  some(:bend(toward)) = @road.get(@turns.size) else return none
  toward
}

// What a move would do. The row is read once, when both the move and any bend are over.
pub fn Trip.preview(self, move: Move) -> Turn {
  require @allows(move)
  spec row = result.seat.row
  claim result.side == @side() and result.move == move
  claim result.seat == match @road[@turns.size] {
    :straight => @seat.after(@side(), move)
    :bend(toward) => @seat.after(@side(), move).slid(toward)
  }

  claim if result.word is some(word) {
    may_score(@vocabulary, row, @used, word.start, word.end())
      and word.text == spell(row[word.start..word.end()])
  }

  claim every start in 0..9 {
    every end in 0..=9 {
      if may_score(@vocabulary, row, @used, start, end) { end - start <= points(result.word) }
    }
  }

  claim if result.word is some(word) {
    every start in 0..word.start {
      not may_score(@vocabulary, row, @used, start, start + word.text.size)
    }
  }

  var seat = @seat.after(@side(), move)
  if @bend() is some(toward) { seat = seat.slid(toward) }
  Turn { side: @side(), move, seat, word: longest_new_word(@vocabulary, seat.row, @used) }
}

pub fn Trip.play(edit self, move: Move) {
  require @allows(move)
  spec turn = old @preview(move)
  claim @turns == old @turns + [turn] and @seat == turn.seat
  claim @score(turn.side) == old @score(turn.side) + points(turn.word)
  claim @score(turn.side.other) == old @score(turn.side.other)
  claim @start == old @start and @road == old @road and @vocabulary == old @vocabulary
  claim @has_reaches == old @has_reaches

  played = @preview(move)
  if played.word is some(word) { @used.push(word.text) }
  @seat = played.seat
  @turns.push(played)
}

pub fn Trip.words(self, side: Side) -> List<Word> {
  claim result.sum(word => word.text.size) == @score(side)
  claim every word in result {
    any turn in @turns { turn.side == side and turn.word == word }
  }

  @turns.filter(turn => turn.side == side).filter_map(turn => turn.word)
}

pub fn Trip.score(self, side: Side) -> Int {
  @turns.sum(turn => if turn.side == side { points(turn.word) } else { 0 })
}

// This is none while the scores are level.
pub fn Trip.leader(self) -> Side? {
  claim every side: Side { (result == side) == (@score(side) > @score(side.other)) }

  (left, right) = (@score(:left), @score(:right))
  if left > right { :left } else if right > left { :right } else { none }
}

// Two trips that start alike stay alike, for as long as their moves are the same.
pub proof fn same_moves_same_turns(one: Trip, other: Trip, count: Int) {
  claim if one.start == other.start
      and one.road == other.road
      and one.vocabulary == other.vocabulary
      and 0 <= count <= min(one.turns.size, other.turns.size)
      and every number in 0..count { one.turns[number].move == other.turns[number].move } {
    one.turns[..count] == other.turns[..count]
  }

  if count > 0 { same_moves_same_turns(one, other, count - 1) }
}
