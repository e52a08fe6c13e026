// Helpers that set up a game in a tab, and read back what the page draws.

import json
import test_tabs { BoundingBox, BrowserTab, css, open_blank_tab, wait }
import ./deal { Destination }
import ./dictionary { WordList, newest }
import ./record { Opponent, Record, Settings, read_record }
import ./seat { parts_of }
import ./trip { Stretch }

// GR makes RAMPS here, or GRAMPS if that has been added.
pub const gramps_seat = "BDGHLNR AMPSBCDHL DGLMNPT"

pub const twelve_straight = List.filled(12, Stretch.straight)

// Opens the page on a seat that's written as "LAP ROW LAP".
pub fn open_game(
  picture: Str,
  road: [Stretch] = [:straight, :straight, :straight, :straight],
  opponent: Opponent = :friend,
  destination: Destination = :grandma,
  word_list: WordList = newest,
  has_reaches: Bool = true,
) -> BrowserTab {
  (left, row, right) = parts_of(picture)
  settings = Settings { opponent, destination }
  open_quietly(json.encode(Record { settings, left, row, right, road, word_list, has_reaches }))
}

// The sound is off, since only Chromium can play it and the simulated browser is much faster.
pub fn open_quietly(saved: Text?) -> BrowserTab {
  tab = open_blank_tab()
  tab.store(:local, "muted", "true")
  tab.store(:local, "game", saved)
  tab.visit("/")
  tab
}

pub fn saved_game(tab: BrowserTab) -> Record {
  read_record(tab.stored(:local, "game") else "") else panic("the game is saved")
}

// The letters in one area, in the order of the places at which they're drawn.
pub fn letters_in(tab: BrowserTab, area: Str) -> Text {
  tiles = ".tile[data-area={area}]"
  List
    .filled_by(tab.count(css(tiles)), place => {
      tab.texts(css("{tiles}[data-place='{place}']")).join("+")
    })
    .join("")
}

pub fn drawn(tab: BrowserTab) -> Text {
  "{letters_in(tab, "left")} {letters_in(tab, "row")} {letters_in(tab, "right")}"
}

pub fn socket(side: Str, letter: Str) -> Text { css(".lap.{side} button", text: letter) }

// Clicks these letters in the lap whose turn it is. Each has to be there just once.
pub fn pick(tab: BrowserTab, letters: Str) {
  for letter in letters.chars { tab.click(css(".lap.active button", text: "{letter}")) }
}

pub fn pick_oldest(tab: BrowserTab) { tab.click(css(".lap.active button:first-child")) }

pub fn play(tab: BrowserTab, letters: Str) {
  pick(tab, letters)
  push(tab)
}

pub fn press_all(tab: BrowserTab, keys: Str) {
  for key in keys.words() { tab.press(key) }
}

// Pushes what's picked, and waits for the tiles to settle.
pub fn push(tab: BrowserTab) {
  tab.click("Push")
  wait(1800ms)
}

pub fn push_oldest(tab: BrowserTab) {
  pick_oldest(tab)
  push(tab)
}

// Each sibling pushes their oldest tile until just one turn is left.
pub fn play_to_last_turn(tab: BrowserTab) {
  game = saved_game(tab)
  for _ in game.moves.size..game.road.size - 1 { push_oldest(tab) }
}

// Plays the last turn in the same way, and waits until the result's Drive again would work.
pub fn finish_trip(tab: BrowserTab) {
  play_to_last_turn(tab)
  push_oldest(tab)
  wait(2s)
}

// Each choice is the title of one in New trip, such as "A friend".
pub fn set_off(tab: BrowserTab, choices: [Text] = []) {
  tab.click("New trip")
  for choice in choices { choose(tab, choice) }

  tab.click("Set off")
}

pub fn choose(tab: BrowserTab, choice: Str) { tab.click(css("label b", text: choice)) }

// The ways to leave a result for another trip.
pub type WayOn = drive_again | drive_again_after_a_look | new_trip

pub fn start_next_trip(tab: BrowserTab, way: WayOn) {
  if way != :drive_again { tab.click("See the seat") }
  if way == :drive_again_after_a_look {
    tab.click("Result")
    wait(1s)
  }

  if way == :new_trip { set_off(tab) } else { tab.click("Drive again") }
}

// Opens a new trip of twelve turns, on a road that's straight after the first.
pub fn open_trip(
  picture: Str,
  first: Stretch = :straight,
  opponent: Opponent = :friend,
) -> BrowserTab {
  road = [first] + twelve_straight[1..]
  open_game(picture, road: road, opponent: opponent, destination: :pool)
}

// Adds these words, and sets off on a trip of twelve turns that has them and this seat.
pub fn open_with_words(words: [Text], picture: Str, opponent: Opponent = :friend) -> BrowserTab {
  tab = open_game("ABC JKLMNOPQR XY")
  add_in_help(tab, words)
  set_off(tab)
  redeal(tab, picture, opponent: opponent)
  tab
}

// Puts this seat and road in place of those that the page dealt, and leaves the words.
pub fn redeal(
  tab: BrowserTab,
  picture: Str,
  opponent: Opponent = :friend,
  road: [Stretch] = twelve_straight,
) {
  (left, row, right) = parts_of(picture)
  settings = Settings { opponent, destination: :pool }
  tab.store(:local, "game", json.encode(Record {
    ..saved_game(tab),
    settings,
    left,
    row,
    right,
    road,
  }))
}

// A place in the row, counting from 1.
pub fn row_place(number: Int) -> Text { css(".place:nth-child({number})") }

pub fn reach(tab: BrowserTab, letter: Str, number: Int) {
  pick(tab, letter)
  tab.click(row_place(number))
  tab.click("Reach over")
  wait(1800ms)
}

// The lines above the row.
pub fn lines(tab: BrowserTab) -> List<Text> {
  tab.texts(css(".planner .line")).map(line => line.replace(" ", ""))
}

pub fn headings(tab: BrowserTab) -> List<Text> { tab.texts(css("dialog h2")) }
pub fn move_label(tab: BrowserTab) -> Text { tab.texts(css(".major")).join("") }
pub fn reaches(tab: BrowserTab) -> List<Text> { tab.texts(css(".reach")) }
pub fn status(tab: BrowserTab) -> Text { tab.texts(css(".commentary")).join("") }
pub fn scores(tab: BrowserTab) -> List<Text> { tab.texts(css(".score")) }

// Each is given with its points, as in "START 5", and Tess's come first.
pub fn scored_words(tab: BrowserTab) -> List<Text> { tab.texts(css(".words li")) }

pub fn words_scored_by(tab: BrowserTab, side: Str) -> List<Text> {
  tab.texts(css(".words.{side} li"))
}

// Types each word into the help, which has to be open, and presses Enter.
pub fn add_words(tab: BrowserTab, words: [Text]) {
  for word in words {
    tab.type("Word to add", word)
    tab.press_in("Word to add", "enter")
  }
}

pub fn listed_words(tab: BrowserTab) -> List<Text> { tab.texts(css(".our-words li")) }

// These four open the help, and close it again.
pub fn add_in_help(tab: BrowserTab, words: [Text]) {
  tab.click("How to play")
  add_words(tab, words)
  tab.click("Got it")
}

pub fn remove_in_help(tab: BrowserTab, word: Str) {
  tab.click("How to play")
  tab.click("Remove {word}")
  tab.click("Got it")
}

pub fn words_in_help(tab: BrowserTab) -> List<Text> {
  tab.click("How to play")
  listed = listed_words(tab)
  tab.click("Got it")
  listed
}

// How many words the help says that the game knows, as it's written there.
pub fn count_in_help(tab: BrowserTab) -> Text {
  tab.click("How to play")
  help = tab.texts(css("dialog")).join("")
  tab.click("Got it")
  (_, some(rest)) = help.cut_text("the game knows ") else panic("the help gives a count")
  Text(rest.cut_text(" words.").0)
}

// What that should be on a new trip. dictionary.tests has the size of each list.
pub fn newest_count(added: Int = 0) -> Text { (newest.size() + added).with_commas() }

pub fn is_within(inner: BoundingBox, outer: BoundingBox) -> Bool {
  inner.width > 0.0
    and inner.x >= outer.x
    and inner.y >= outer.y
    and inner.x + inner.width <= outer.x + outer.width
    and inner.y + inner.height <= outer.y + outer.height
}

pub fn window(width: Int, height: Int) -> BoundingBox {
  BoundingBox { x: 0.0, y: 0.0, width: F64(width), height: F64(height) }
}
