// The computer's choice of move. It always takes the most points on offer, by a push if it can, and
// its mood only decides between the moves that are left.

import random
import ./scoring { points }
import ./seat { Move, row_size, spell }
import ./trip { Trip, Turn }

pub table Mood | label: Str | habit: Str {
  sweet        | "Sweet"    | "Tries to leave a word for you."
  bored        | "Bored"    | "Doesn't look ahead."
  sly          | "Sly"      | "Leaves you as little as it can."
}

fn all_pushes(lap_size: Size) -> List<Move> {
  claim every move: Move {
    result.has(move) == (move.fits(lap_size) and not move.is_reach())
  }

  var pushes = List<Move>()
  for first in 0..lap_size {
    for second in 0..lap_size {
      invariant every move: Move {
        pushes.has(move) == (move.fits(lap_size) and comes_before(move, first, second))
      }

      pushes.push(if first == second { :one(first) } else { :two(first, second) })
    }
  }

  pushes
}

// The order in which `all_pushes` lists them.
spec fn comes_before(move: Move, first: Int, second: Int) -> Bool {
  match move {
    :one(a) => a < first or (a == first and a < second)
    :two(a, b) => a < first or (a == first and b < second)
    :reach(_, _) => false
  }
}

fn all_reaches(lap_size: Size) -> List<Move> {
  claim every move: Move {
    result.has(move) == (move.fits(lap_size) and move.is_reach())
  }

  var reaches = List<Move>()
  for place in 0..lap_size {
    for target in 0..row_size { reaches.push(:reach(place, target)) }
  }

  reaches
}

pub fn all_moves(trip: Trip) -> List<Move> {
  require not trip.is_over()
  claim every move: Move { result.has(move) == trip.allows(move) }

  pushes = all_pushes(trip.lap().size)
  if trip.has_reach(trip.side()) { pushes + all_reaches(trip.lap().size) } else { pushes }
}

fn points_for(trip: Trip, move: Move) -> Int {
  require trip.allows(move)
  claim result == points(trip.preview(move).word)

  points(trip.preview(move).word)
}

// Those of the moves that tie for the most points. If none makes a word, that's all of them.
fn highest_scoring(trip: Trip, moves: [Move]) -> List<Move> {
  proved require moves.size > 0 and every move in moves { trip.allows(move) }
  claim result.size > 0
  claim every best in result {
    moves.has(best) and every move in moves { points_for(trip, move) <= points_for(trip, best) }
  }

  claim every move in moves {
    if points_for(trip, move) == points_for(trip, result[0]) { result.has(move) }
  }

  most = moves.map(move => points_for(trip, move)).max() else panic("a lap is never empty")
  moves.filter(move => points_for(trip, move) == most)
}

// This is the brief's third rule: no move would make a word that this one overlooks, or a longer
// one.
spec fn overlooks_no_word(trip: Trip, best: Move) -> Bool {
  trip.allows(best) and every move: Move {
    if trip.allows(move) { points_for(trip, move) <= points_for(trip, best) }
  }
}

// A reach is best only if no push would score as much.
spec fn is_best(trip: Trip, best: Move) -> Bool {
  overlooks_no_word(trip, best) and every move: Move {
    if trip.allows(move) and best is :reach(_, _) and move is not :reach(_, _) {
      points_for(trip, move) < points_for(trip, best)
    }
  }
}

fn best_moves(trip: Trip) -> List<Move> {
  require not trip.is_over()
  claim result.size > 0
  claim every best in result { is_best(trip, best) }
  claim every move: Move {
    if is_best(trip, move) { result.has(move) }
  }

  highest = highest_scoring(trip, all_moves(trip))
  spec most = points_for(trip, highest[0])
  prove every move: Move {
    if trip.allows(move) {
      points_for(trip, move) <= most and highest.has(move) == (points_for(trip, move) == most)
    }
  }

  pushes = highest.filter(move => not move.is_reach())
  prove every move: Move {
    pushes.has(move) == (highest.has(move) and not move.is_reach())
  }

  prove pushes.is_empty() or pushes.has(pushes[0])
  if pushes.is_empty() { highest } else { pushes }
}

// A push that scores as much as any push can.
pub fn best_push(trip: Trip) -> Turn {
  require not trip.is_over()
  claim trip.allows(result.move) and not result.move.is_reach()
  claim result == trip.preview(result.move)
  claim every move: Move {
    if trip.allows(move) and not move.is_reach() {
      points(trip.preview(move).word) <= points(result.word)
    }
  }

  trip.preview(highest_scoring(trip, all_pushes(trip.lap().size))[0])
}

// A turn that scores as much as any can, or none if the trip is over. A push wins a tie.
pub fn best_turn(trip: Trip) -> Turn? {
  claim (result is none) == trip.is_over()
  claim if result is some(best) { is_best(trip, best.move) and best == trip.preview(best.move) }

  if trip.is_over() { return none }
  trip.preview(best_moves(trip)[0])
}

// The same seed gives the same choice.
pub fn choose(trip: Trip, mood: Mood, seed: Int) -> Move {
  require not trip.is_over()

  // The computer never overlooks a word, or spends its reach where a push would do. No move that's
  // as good would suit its mood better.
  claim is_best(trip, result)
  claim every rival: Move {
    if is_best(trip, rival) { appeal(trip, rival, mood) <= appeal(trip, result, mood) }
  }

  var candidates = best_moves(trip), rng = random.new(seed)
  rng.shuffle(edit candidates)
  candidates.max_by(move => appeal(trip, move, mood)) else panic("there's always a push")
}

// If a move would lay a new added word over the middle, then whoever's turn it is, that move, the
// computer's and the hint's each score at least as much as the word.
pub proof fn an_added_word_counts_for_all(
  trip: Trip,
  move: Move,
  start: Int,
  end: Int,
  mood: Mood,
  seed: Int,
) {
  require trip.allows(move) and 0 <= start <= 4 < end <= 9 and end - start >= 3

  spec word = spell(trip.preview(move).seat.row[start..end])
  claim if trip.vocabulary.words_at_deal.has(word) and not trip.used.has(word) {
    points(trip.preview(move).word) >= end - start
      and points(trip.preview(choose(trip, mood, seed)).word) >= end - start
      and best_turn(trip) is some(hinted)
      and points(hinted.word) >= end - start
  }
}

fn appeal(trip: Trip, move: Move, mood: Mood) -> Int {
  match mood {
    :sweet => reply_points(trip, move).count(reply => reply > 0)
    :bored => 0
    :sly => -(reply_points(trip, move).max() else 0)
  }
}

// What each of the other sibling's moves would score after this one.
fn reply_points(trip: Trip, move: Move) -> List<Int> {
  var next = copy trip
  next.play(move)
  if next.is_over() { return [] }
  all_moves(next).map(reply => points_for(next, reply))
}
