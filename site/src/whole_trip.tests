// Whole games, checked against a plain model that keeps each lap and the row as a piece of text.

import random
import test_tabs { css, wait }
import ./computer { Mood }
import ./dictionary { WordList }
import ./driver { drawn, open_quietly, push, saved_game, scores }
import ./recap
import ./record { Record, Settings }
import ./seat { Side, picture }
import ./trip { Stretch }

// Index 0 is the left sibling, and 1 is the right.
data Model {
  list: WordList,
  laps: List<Text>,
  row: Text,
  used: List<Text> = [],
  scores: List<Int> = [0, 0],
}

fn model_of(record: Record) -> Model {
  Model { list: record.word_list, laps: [record.left, record.right], row: record.row }
}

fn Model.picture(self) -> Text { "{@laps[0]} {@row} {@laps[1]}" }

fn Model.take_turn(edit self, who: Int, places: [Int], stretch: Stretch) {
  var letters = "", kept = ""
  for place in places { letters += @laps[who][place..place + 1] }

  for place, letter in @laps[who].bytes {
    if not places.has(place) { kept.push(letter) }
  }

  @laps[who] = kept
  @enter(who, letters)
  if stretch is :bend(toward) {
    uphill = if toward == :right { 0 } else { 1 }
    giver = if @laps[uphill].size > 1 { uphill } else { 1 - uphill }
    loose = Text(@laps[giver][..1])
    @laps[giver] = Text(@laps[giver][1..])
    @enter(uphill, loose)
  }

  @score(who)
}

fn Model.enter(edit self, end: Int, letters: Str) {
  long = if end == 0 { letters + @row } else { @row + letters }
  @row = if end == 0 { long[..9] } else { long[letters.size..] }
  @laps[1 - end] += if end == 0 { long[9..] } else { long[..letters.size] }
}

fn Model.score(edit self, who: Int) {
  for size in reverse 3..=9 {
    for start in 0..=9 - size {
      word = Text(@row[start..start + size])
      if start <= 4 < start + size and @list.has(word) and not @used.has(word) {
        @scores[who] += size
        @used.push(word)
        return
      }
    }
  }
}

// The model after each push that this sibling could make.
fn Model.futures(self, who: Int, stretch: Stretch) -> List<Model> {
  var futures = List<Model>()
  for first in 0..@laps[who].size {
    for second in 0..@laps[who].size {
      var trial = copy self
      places: List<Int> = if first == second { [first] } else { [first, second] }
      trial.take_turn(who, places, stretch)
      futures.push(trial)
    }
  }

  futures
}

// The highest score that any push would leave this sibling with.
fn Model.best_score(self, who: Int, stretch: Stretch) -> Int {
  @futures(who, stretch).map(future => future.scores[who]).max() else panic("a lap is never empty")
}

test "random pushes against the computer match the model, and it misses nothing" {
  set_time_limit(120s)
  seed = each(0..6)
  mood = Mood.all[seed % 3]
  word_list = WordList.all[each(0..WordList.all.size)]
  record = Record { ..Record(Settings { destination: :seaside }, seed), word_list }
  var trip = record.replay() else panic("a new game is playable")
  var model = model_of(record), rng = random.new(seed)
  for turn, stretch in record.road {
    who = turn % 2
    best = model.best_score(who, stretch)
    pushes = computer.all_pushes(trip.lap().size)
    chosen = if who == 0 {
      pushes[rng.below(pushes.size)]
    } else {
      computer.choose(trip, mood, turn)
    }

    trip.play(chosen)
    model.take_turn(who, chosen.places(), stretch)
    expect picture(trip.seat) == model.picture() and trip.used == model.used
    expect [trip.score(:left), trip.score(:right)] == model.scores
    expect who == 0 or model.scores[1] == best
  }
}

// The points that each of the left sibling's pushes would score.
fn Model.openings(self, stretch: Stretch) -> List<Int> {
  @futures(0, stretch).map(future => future.scores[0] - @scores[0])
}

test "by the model, a sly computer leaves the least and a sweet one the most ways to score" {
  set_time_limit(120s)
  (mood, seed) = (each(Mood.sweet, :sly), each(0..2))
  record = Record(Settings { destination: :pool }, seed)
  var trip = record.replay() else panic("a new game is playable")
  var model = model_of(record)
  for turn in 0..10 {
    before = copy model
    chosen = computer.choose(trip, if turn % 2 == 0 { :bored } else { mood }, turn)
    trip.play(chosen)
    model.take_turn(turn % 2, chosen.places(), record.road[turn])
    if turn % 2 == 0 { continue }

    left = model.openings(record.road[turn + 1])
    for rival in before.futures(1, record.road[turn]) {
      if rival.scores != model.scores { continue }
      instead = rival.openings(record.road[turn + 1])
      if mood == :sly {
        expect (left.max() else 0) <= (instead.max() else 0)
      } else {
        expect left.count(points => points > 0) >= instead.count(points => points > 0)
      }
    }
  }
}

test "by the model, the words that got away are all listed, and each really was there" {
  set_time_limit(120s)
  seed = each(0..4)
  record = Record(Settings { destination: :seaside }, seed)
  var trip = record.replay() else panic("a new game is playable")
  var model = model_of(record), rng = random.new(seed)

  // For each turn, the longest words on offer, if they beat what was pushed.
  var better = List<List<Text>>()
  for turn, stretch in record.road {
    who = turn % 2
    (futures, best) = (model.futures(who, stretch), model.best_score(who, stretch))
    chosen = rng.choice(computer.all_pushes(trip.lap().size)) else panic("a lap is never empty")
    trip.play(chosen)
    model.take_turn(who, chosen.places(), stretch)
    better.push(
      futures
        .filter(future => future.scores[who] == best and best > model.scores[who])
        .filter_map(future => future.used.last())
    )
  }

  misses = recap.misses(trip)
  expect misses.size >= 3
  for turn, words in better {
    side = Side.all[turn % 2]
    scored = trip.words(side).map(word => word.text)
    earlier =
      misses.filter(miss => miss.side == side and miss.turn_number <= turn).map(miss => miss.word)
    match misses.filter(miss => miss.turn_number == turn + 1) {
      [] => expect words.is_empty() or words.any(word => scored.has(word) or earlier.has(word))
      [miss] => {
        expect miss.side == side and words.has(miss.word)
        expect not scored.has(miss.word) and not earlier.has(miss.word)
      }
      else => panic("a turn has one miss at most")
    }
  }
}

test "a first visit can be played to the end, and the page agrees with the model" with test_tabs {
  set_time_limit(120s)
  tab = open_quietly(none)
  for round in 0..9 {
    tab.click("Hint")
    if round < 3 and tab.is_enabled(css(".minor[aria-label^=Show]")) {
      tab.click(css(".minor[aria-label^=Show]"))
    } else {
      tab.click(css(".lap.active button:first-child"))
    }

    push(tab)
    wait(5s)
    record = saved_game(tab)
    expect record.moves.size == 2 * round + 2

    var model = model_of(record)
    for turn, made in record.moves {
      best = model.best_score(turn % 2, record.road[turn])
      model.take_turn(turn % 2, made.places(), record.road[turn])
      expect turn % 2 == 0 or model.scores[1] == best
    }

    expect drawn(tab) == model.picture()
    expect scores(tab) == model.scores.map(score => "{score}")
  }

  expect tab.is_visible("Drive again")
}
