// The game that's being played.

import storage
import ./computer
import ./family
import ./hint { Hint, hint_for }
import ./picks { Picks }
import ./record { Record, Settings, read_record }
import ./seat { Move, Side }
import ./scoring { Word }
import ./sound
import ./spots { Beat }
import ./trip { Trip, Turn }

const thinking_time = 1400ms

var first_game = Record(Settings {}, new_seed(), family.words_today)

live saved =
  storage.slot("game", @first_game, from_text: read_record, on.outside_change: forget_turn())

// A turn is saved at once, and then played out on the screen a beat at a time.
pub data Playback { before: Trip, turn: Turn, beat: Beat }

pub var picks = Picks()

// Whether the last thing that the player tried was a place in the row that they couldn't choose.
pub var is_target_refused = false

// This is none until the player asks, and lasts for the turn.
pub var hint: Hint? = none
pub var playback: Playback? = none

live latest = @saved.value.replay() else panic("only playable games are read or saved")

pub live settings = @saved.value.settings

// The trip as it's shown, which doesn't include a turn until that has played out.
pub live trip = @playback?.before else @latest
pub live is_under_way = not @trip.turns.is_empty() and not @trip.is_over()

live is_waiting = @playback is none and not @trip.is_over()
pub live is_computer_thinking = @is_waiting and @settings.mood(@trip.side()) is not none
pub live can_pick = @is_waiting and not @is_computer_thinking

// The side that a bend is throwing everything toward, right now.
pub live swerve: Side? = if @playback?.beat == :bending { @trip.bend() } else { none }

// The word that the last turn scored, for as long as it's lying where it landed.
pub live fresh_word: Word? = if @playback is none { @trip.turns.last()?.word } else { none }

// Whether a place in the row can be chosen for the tile that's picked.
pub live can_aim = @can_pick and @picks.places().size == 1 and @trip.has_reach(@trip.side())
pub live is_reaching = @picks.target() is not none

// What the tiles that are picked would do.
pub live planned: Turn? = match @picks.move {
  some(move) if @trip.allows(move) => @trip.preview(move)
  else => none
}

pub live reveals_left = @saved.value.reveals_left(@trip.side())
pub live can_reveal = @hint?.best.word is not none and @saved.value.may_reveal()

// A slot doesn't save its default. Text that can't be read may be a newer version's game, so that
// is left alone until someone plays.
task save_first_game {
  run while @saved.found is none and not @saved.is_unreadable

  _ = save_with_waiting_words(@first_game)
}

fn new_seed() -> Int { Random.below(1_000_000_000) }

// Every change to the game is saved here. If another tab has moved on without this one hearing,
// the change was meant for a game that's gone, so this tab catches up instead, and gets false.
// Either way, any change to Our words that's waiting for room is tried again too.
fn save_with_waiting_words(next: Record) -> Bool {
  expected = @saved.value
  is_current = @saved.change(it => {
    if it != expected { return false }
    it = next
    true
  })

  family.save_waiting_changes()
  is_current
}

// Returns false if this tab was behind, since the player couldn't see which trip they'd end.
pub fn start(chosen: Settings) -> Bool {
  forget_turn()
  save_with_waiting_words(Record(chosen, new_seed(), family.words_for_next_deal()))
}

pub fn drive_again() { _ = start(@settings) }

pub fn toggle_pick(place: Int) {
  if not @can_pick { return }
  @picks.toggle(place)
  @is_target_refused = false
  sound.pick()
}

pub fn toggle_target(target: Int) {
  @is_target_refused = @can_pick and not @can_aim
  if not @can_aim { return }
  @picks.toggle_target(target)
  sound.pick()
}

pub fn swap_picks() {
  @picks.swap()
  @is_target_refused = false
}

pub fn play_picks() {
  if @planned is some(turn) { play(turn.move, [:shoving, :dropping]) }
}

pub fn ask_for_hint() {
  if not @can_pick { return }
  clear_plans()
  @hint = hint_for(@trip)
}

pub fn reveal_hint() {
  if not @can_reveal { return }

  var next = copy @saved.value
  if next.spend_reveal() and save_with_waiting_words(next) { @picks = Picks(@hint?.best.move) }
  @is_target_refused = false
}

task play_for_computer {
  run while @is_computer_thinking
  restart on @saved.value

  await sleep(thinking_time)

  // A hidden tab has no frames, so this leaves the move to a tab in which it can be watched.
  _ = await Window.next_frame()
  mood = @settings.mood(@latest.side()) else return
  play(computer.choose(@latest, mood, new_seed()), [:lining_up, :shoving, :dropping])
}

action play(move: Move, beats: List<Beat>) {
  skip if running

  before = @latest
  turn = before.preview(move)
  clear_plans()

  var next = copy @saved.value
  next.moves.push(move)
  if not save_with_waiting_words(next) { return }

  bend: List<Beat> = if before.bend() is none { [] } else { [:bending] }
  for beat in beats + bend {
    @playback = Playback { before, turn, beat }
    sound.beat(beat)
    await sleep(beat.length)
  }

  @playback = none
  if turn.word is some(word) { sound.word(word.text.size) }
}

fn forget_turn() {
  play.stop()
  @playback = none
  clear_plans()
}

fn clear_plans() {
  @picks = Picks()
  @hint = none
  @is_target_refused = false
}
