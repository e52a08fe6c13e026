// Whole games, checked against a plain model that keeps each lap and the row as a piece of text.

import random
import test_tabs { css, wait }
import ./computer { Mood }
import ./dictionary { WordList }
import ./driver { drawn, open_quietly, pick_oldest, saved_game, scores }
import ./recap
import ./record { Record, Settings }
import ./seat { Move, Side, picture }
import ./trip { Stretch, Trip }

// Index 0 is the left sibling, and 1 is the right.
data Model {
  list: WordList,
  words_at_deal: List<Text>,
  laps: List<Text>,
  row: Text,
  used: List<Text> = [],
  scores: List<Int> = [0, 0],
  has_reaches: Bool,
  reaches_left: List<Int> = [0, 0],
  turns: Int = 0,
}

fn model_of(record: Record) -> Model {
  var model = Model {
    list: record.word_list,
    words_at_deal: record.words_at_deal,
    laps: [record.left, record.right],
    row: record.row,
    has_reaches: record.has_reaches,
  }

  model.hand_out_reaches()
  model
}

fn Model.hand_out_reaches(edit self) {
  if @has_reaches and @turns + 1 is 1 | 7 | 13 | 19 | 25 { @reaches_left = [1, 1] }
}

fn Model.picture(self) -> Text { "{@laps[0]} {@row} {@laps[1]}" }

fn Model.take_turn(edit self, who: Int, move: Move, stretch: Stretch) {
  places = move.places()
  var letters = "", kept = ""
  for place in places { letters += @laps[who][place..place + 1] }

  for place, letter in @laps[who].bytes {
    if not places.has(place) { kept.push(letter) }
  }

  @laps[who] = kept
  if move is :reach(_, target) {
    expect @reaches_left[who] == 1
    @reaches_left[who] = 0
    @laps[1 - who] += @row[target..target + 1]
    @row = @row[..target] + letters + @row[target + 1..]
  } else {
    @enter(who, letters)
  }

  if stretch is :bend(toward) {
    uphill = if toward == :right { 0 } else { 1 }
    giver = if @laps[uphill].size > 1 { uphill } else { 1 - uphill }
    loose = Text(@laps[giver][..1])
    @laps[giver] = Text(@laps[giver][1..])
    @enter(uphill, loose)
  }

  @score(who)
  @turns += 1
  @hand_out_reaches()
}

fn Model.enter(edit self, end: Int, letters: Str) {
  long = if end == 0 { letters + @row } else { @row + letters }
  @row = if end == 0 { long[..9] } else { long[letters.size..] }
  @laps[1 - end] += if end == 0 { long[9..] } else { long[..letters.size] }
}

fn Model.score(edit self, who: Int) {
  for size in reverse 3..=9 {
    for start in 0..=9 - size {
      word = Text(@row[start..start + size])
      is_known = @list.has(word) or @words_at_deal.has(word)
      if start <= 4 < start + size and is_known and not @used.has(word) {
        @scores[who] += size
        @used.push(word)
        return
      }
    }
  }
}

fn Model.moves(self, who: Int) -> List<Move> {
  var moves = List<Move>()
  for first in 0..@laps[who].size {
    for second in 0..@laps[who].size {
      moves.push(if first == second { :one(first) } else { :two(first, second) })
    }

    if @reaches_left[who] == 0 { continue }
    for target in 0..9 { moves.push(:reach(first, target)) }
  }

  moves
}

fn Model.after(self, who: Int, move: Move, stretch: Stretch) -> Model {
  var trial = copy self
  trial.take_turn(who, move, stretch)
  trial
}

// The model after each move that this sibling could make.
fn Model.futures(self, who: Int, stretch: Stretch) -> List<Model> {
  @moves(who).map(move => @after(who, move, stretch))
}

// The moves that score the most, without the reaches if a push is among them.
fn Model.best_moves(self, who: Int, stretch: Stretch) -> List<Move> {
  best = @best_score(who, stretch)
  moves = @moves(who).filter(move => @after(who, move, stretch).scores[who] == best)
  pushes = moves.filter(move => move is not :reach(_, _))
  if pushes.is_empty() { moves } else { pushes }
}

// The highest score that any move would leave this sibling with.
fn Model.best_score(self, who: Int, stretch: Stretch) -> Int {
  @futures(who, stretch).map(future => future.scores[who]).max() else panic("a lap is never empty")
}

test "random moves against the computer match the model, and it misses nothing" {
  set_time_limit(120s)
  seed = each(0..6)
  mood = Mood.all[seed % 3]
  word_list = WordList.all[each(0..WordList.all.size)]
  has_reaches = each(false, true)
  record = Record { ..Record(Settings { destination: :seaside }, seed, []), word_list, has_reaches }
  _ = play_beside_model(record, mood, seed)
}

test "with thirty words added, the moves still match the model, and some of those words score" {
  set_time_limit(120s)
  seed = each(0..6)
  dealt = Record(Settings { destination: :seaside }, seed, [])

  // Pieces of the row are likely to turn up again as it slides.
  pieces = [3, 4, 5, 6, 7, 8, 9].flat_map(size => {
    List.filled_by(10 - size, start => Text(dealt.row[start..start + size]))
  })

  words_at_deal = pieces + ["NED", "TESS"]
  trip = play_beside_model(Record { ..dealt, words_at_deal }, Mood.all[seed % 3], seed)
  expect trip.used.any(word => not dealt.word_list.has(word))
}

// Tess moves at random, and Ned is the computer.
fn play_beside_model(record: Record, mood: Mood, seed: Int) -> Trip {
  var trip = record.replay() else panic("a new game is playable")
  var model = model_of(record), rng = random.new(seed)
  for turn, stretch in record.road {
    who = turn % 2
    moves = model.moves(who)
    expect Set.of(computer.all_moves(trip)) == Set.of(moves)
    chosen = if who == 0 { moves[rng.below(moves.size)] } else { computer.choose(trip, mood, turn) }
    expect who == 0 or model.best_moves(who, stretch).has(chosen)

    trip.play(chosen)
    model.take_turn(who, chosen, stretch)
    expect picture(trip.seat) == model.picture() and trip.used == model.used
    expect [trip.score(:left), trip.score(:right)] == model.scores
  }

  trip
}

// The points that each of the left sibling's moves would score.
fn Model.openings(self, stretch: Stretch) -> List<Int> {
  @futures(0, stretch).map(future => future.scores[0] - @scores[0])
}

test "by the model, a sly computer leaves the least and a sweet one the most ways to score" {
  set_time_limit(120s)
  (mood, seed) = (each(Mood.sweet, :sly), each(0..2))
  record = Record {
    ..Record(Settings { destination: :pool }, seed, []),
    has_reaches: each(false, true),
  }

  var trip = record.replay() else panic("a new game is playable")
  var model = model_of(record)
  for turn in 0..10 {
    before = copy model
    chosen = computer.choose(trip, if turn % 2 == 0 { :bored } else { mood }, turn)
    trip.play(chosen)
    model.take_turn(turn % 2, chosen, record.road[turn])
    if turn % 2 == 0 { continue }

    left = model.openings(record.road[turn + 1])
    for rival in before.best_moves(1, record.road[turn]) {
      instead = before.after(1, rival, record.road[turn]).openings(record.road[turn + 1])
      if mood == :sly {
        expect (left.max() else 0) <= (instead.max() else 0)
      } else {
        expect left.count(points => points > 0) >= instead.count(points => points > 0)
      }
    }
  }
}

test "by the model, the words that got away are all listed, and each really was there" {
  set_time_limit(120s)
  seed = each(0..4)
  has_reaches = each(false, true)
  record = Record { ..Record(Settings { destination: :seaside }, seed, []), has_reaches }
  var trip = record.replay() else panic("a new game is playable")
  var model = model_of(record), rng = random.new(seed)

  // For each turn, the longest words on offer, if they beat what was pushed.
  var better = List<List<Text>>(), needed_reach = List<Bool>()
  for turn, stretch in record.road {
    who = turn % 2
    best_moves = model.best_moves(who, stretch)
    futures = best_moves.map(move => model.after(who, move, stretch))
    needed_reach.push(best_moves.all(move => move is :reach(_, _)))
    chosen = rng.choice(model.moves(who)) else panic("a lap is never empty")
    trip.play(chosen)
    model.take_turn(who, chosen, stretch)
    better.push(
      futures
        .filter(future => future.scores[who] > model.scores[who])
        .filter_map(future => future.used.last())
    )
  }

  misses = recap.misses(trip)
  expect misses.size >= 3
  for turn, words in better {
    side = Side.all[turn % 2]
    scored = trip.words(side).map(word => word.text)
    earlier =
      misses.filter(miss => miss.side == side and miss.turn_number <= turn).map(miss => miss.word)
    match misses.filter(miss => miss.turn_number == turn + 1) {
      [] => expect words.is_empty() or words.any(word => scored.has(word) or earlier.has(word))
      [miss] => {
        expect miss.side == side and words.has(miss.word)
        expect miss.needs_reach == needed_reach[turn]
        expect not scored.has(miss.word) and not earlier.has(miss.word)
      }
      else => panic("a turn has one miss at most")
    }
  }
}

test "a first visit can be played to the end, and the page agrees with the model" with test_tabs {
  set_time_limit(120s)
  tab = open_quietly(none)
  for round in 0..9 {
    tab.click("Hint")
    if round < 3 and tab.is_enabled(css(".minor[aria-label^=Show]")) {
      tab.click(css(".minor[aria-label^=Show]"))
    } else {
      pick_oldest(tab)
    }

    tab.click(css(".major"))
    wait(6800ms)
    record = saved_game(tab)
    expect record.moves.size == 2 * round + 2

    var model = model_of(record)
    for turn, made in record.moves {
      best = model.best_score(turn % 2, record.road[turn])
      model.take_turn(turn % 2, made, record.road[turn])
      expect turn % 2 == 0 or model.scores[1] == best
    }

    expect drawn(tab) == model.picture()
    expect scores(tab) == model.scores.map(score => "{score}")
  }

  expect tab.is_visible("Drive again")
}
