// The end of a trip: who won, with which words, and which ones got away.

import widgets/dialog
import ./commentary { name }
import ./game
import ./recap { Miss }
import ./seat { Side }

// The pause lets the last word be seen before the result covers it.
const pause = 1200ms

// On a small phone Drive again appears where Push was, so it ignores taps for this long.
const stray_tap_time = 1s

type Showing = not_yet | open | closed

var showing = Showing.not_yet

pub fn open_result() { @showing = :open }

task open_soon {
  restart on game.trip.is_over()

  @showing = :not_yet
  if not game.trip.is_over() { return }
  await sleep(pause)
  if @showing == :not_yet { open_result() }
}

// While another dialog is open, the result waits for it to close.
pub view Arrival(is_held_back: Bool) {
  if @showing == :open and not is_held_back { <ResultDialog on.close={@showing = :closed}/> }
}

view ResultDialog(on.close) {
  var can_drive_again = false
  live misses = recap.misses(game.trip)

  task sit_out_stray_taps {
    await sleep(stray_tap_time)
    @can_drive_again = true
  }

  <dialog.Dialog aria-label="The end of the trip" on.close={on.close()}>
    <hgroup>
      <p>"Are we there yet? Yes! We're at {game.settings.destination.label}."</p>
      <h2 tabindex="-1" autofocus>{commentary.verdict(game.trip)}</h2>
    </hgroup>
    <div class="results">
      for side in Side.all {
        <Result side={side} misses={@misses.filter(miss => miss.side == side)}/>
      }
    </div>
    <footer>
      <button on.click={on.close()}>"See the seat"</button>
      <button class="primary" on.click={if @can_drive_again { game.drive_again() }}>
        "Drive again"
      </button>
    </footer>
  </dialog.Dialog>
}

view Result(side: Side, misses: [Miss]) {
  words = game.trip.words(side).map(word => word.text)

  <section class="result {side.name}" class.winner={game.trip.leader() == side}>
    <h3>{name(side)} <strong>" {game.trip.score(side)}"</strong></h3>
    <p class="made">
      if words.is_empty() { "No words this time." } else { {words.join(", ")} }
    </p>
    if not misses.is_empty() {
      <h4>"The ones that got away"</h4>
      <p class="missed">{misses.map(miss => describe(miss)).join(", ")}</p>
    }
  </section>
}

fn describe(miss: Miss) -> Text {
  how = if miss.needs_reach { ", by a reach" } else { "" }
  "{miss.word} (turn\u{a0}{miss.turn_number}{how})"
}
