// The sentences that say what has happened and what to do next.

import ./dictionary { Vocabulary }
import ./hint { Hint }
import ./scoring { longest_new_word, points }
import ./seat { Side }
import ./spots { Beat }
import ./trip { Trip, Turn }

pub table name(side: Side) -> Str {
  :left  => "Tess"
  :right => "Ned"
}

pub fn button_label(is_reach: Bool) -> Str {
  if is_reach { "Reach over" } else { "Push" }
}

pub fn last_turn(trip: Trip) -> Text {
  turn = trip.turns.last() else return "Land a word on the middle!"
  who = if turn.move.is_reach() { "{name(turn.side)} reached over and" } else { name(turn.side) }
  match turn.word {
    some(word) => "{who} scored {points(word)} for {word.text}."
    none => "{who} made no new word."
  }
}

pub fn prompt(trip: Trip, is_computer: Bool) -> Text {
  if trip.is_over() { return verdict(trip) }
  who = name(trip.side())
  if is_computer { "{who} is thinking…" } else { "{who}, pick one or two tiles." }
}

pub fn forecast(turn: Turn, known: Vocabulary) -> Text {
  deed = button_label(turn.move.is_reach())
  if turn.word is some(word) { return "{deed} to score {points(word)} for {word.text}!" }
  match longest_new_word(known, turn.seat.row, []) {
    some(used) => "{used.text} has already scored on this trip."
    none => "That lands no word on the middle, but you can still {deed.lower_ascii()}."
  }
}

pub fn reach_label(trip: Trip, side: Side) -> Text {
  if not trip.has_reaches { return "No reaches" }
  if trip.has_reach(side) { return "Reach ready" }
  if trip.next_reach() is some(number) { "Next reach: turn {number}" } else { "No more reaches" }
}

// Why a place in the row couldn't be chosen.
pub fn why_no_reach(trip: Trip) -> Text {
  if not trip.has_reaches {
    return "This trip began without reaches. A new trip has them."
  }

  if trip.has_reach(trip.side()) {
    return "To reach over, pick just one tile, and then its place."
  }

  "{name(trip.side())}, you've used your reach. " + match trip.next_reach() {
    some(number) => "The next comes on turn {number}."
    none => "There are no more on this trip."
  }
}

pub fn whisper(trip: Trip, hint: Hint) -> Text {
  "Psst, {name(hint.best.side)}: " + match hint.best.word {
    some(word) if hint.best.move.is_reach() => match hint.best_push.word {
      some(pushed) =>
        "a push makes a word of {pushed.text.size} letters, but a reach makes {word.text.size}."
      none => "no push scores, but a reach makes a word of {word.text.size} letters."
    }
    some(word) => "you can make a word of {word.text.size} letters."
    none if trip.has_reaches => "no push scores this turn, so push anything."
    none => "there's no word this turn, so push anything."
  }
}

pub fn in_motion(turn: Turn, beat: Beat) -> Text {
  if beat == :bending { return "Hold on! Here's the bend." }
  "{name(turn.side)} " + if turn.move.is_reach() { "reaches over…" } else { "pushes…" }
}

pub fn verdict(trip: Trip) -> Text {
  winner = trip.leader() else return "It's a tie, at {trip.score(:left)} each."
  "{name(winner)} wins, {trip.score(winner)} to {trip.score(winner.other)}."
}
