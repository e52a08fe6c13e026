import icons { Icon }
import widgets/tooltips
import ./arrival { Arrival }
import ./family
import ./game
import ./sound { BrowserSpeaker, Speaker }
import ./help { HelpDialog }
import ./keyboard
import ./car { Car }
import ./new_trip { NewTripDialog }
import ./route { Route }
import ./scores { ScoredWords }

with Speaker = BrowserSpeaker {}

// Nothing goes around the check for a change from another tab.
claim never uses Storage.set except [
  game.save_with_waiting_words,
  family.add,
  family.remove,
  family.save_waiting_changes,
  sound.toggle_mute,
]

// A trip is replaced only from the result's Drive again, or New trip's Set off.
claim never uses game.start except [Arrival, NewTripDialog]

type Popup = help | new_trip

var popup: Popup? = none

view Page() {
  <main on.keydown={keyboard.press(event)}>
    <header>
      <hgroup>
        <h1>"The Middle of the Seat"</h1>
        <p>"Shove letters in from your side. Land a word on the middle."</p>
      </hgroup>
      <button
        class="ghost icon"
        aria-label="Sound"
        aria-pressed={not sound.is_muted}
        on.click={sound.toggle_mute()}
      >
        <Icon name={if sound.is_muted { icons.volume_x } else { icons.volume_2 }}/>
      </button>
      <button class="ghost" aria-label="How to play" on.click={@popup = :help}>
        <Icon name={icons.circle_question_mark}/>
        <span class="wide-only">"How to play"</span>
      </button>
      <button aria-label="New trip" on.click={@popup = :new_trip}>
        <Icon name={icons.car}/>
        <span class="wide-only">"New trip"</span>
      </button>
    </header>
    <Route/>
    <Car/>
    <ScoredWords/>
    if game.trip.is_over() { <Arrival is_held_back={@popup is not none}/> }
    if @popup == :help { <HelpDialog on.close={@popup = none}/> }
    if @popup == :new_trip { <NewTripDialog on.close={@popup = none}/> }
    <tooltips.Tooltips/>
  </main>
}
