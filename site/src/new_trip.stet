// The dialog that sets up another game.

import widgets/dialog
import ./computer { Mood }
import ./deal { Destination }
import ./game
import ./record { Opponent }

pub view NewTripDialog(on.close) {
  var settings = game.settings

  fn set_off() {
    if game.start(@settings) { on.close() }
  }

  <dialog.Dialog aria-label="New trip" on.close={on.close()}>
    <form on.submit={set_off()}>
      <h2>"New trip"</h2>
      <fieldset>
        <legend>"Who plays Ned?"</legend>
        <div class="choices two">
          for mood in Mood.all {
            <Choice
              group="opponent"
              title="{mood.label} computer"
              detail={mood.habit}
              is_chosen={@settings.opponent == :computer(mood)}
              on.choose={@settings.opponent = Opponent.computer(mood)}
            />
          }
          <Choice
            group="opponent"
            title="A friend"
            detail="Take turns on this screen."
            is_chosen={@settings.opponent == :friend}
            on.choose={@settings.opponent = :friend}
          />
        </div>
        <small class="muted">"In any mood, the computer never misses a word it can make."</small>
      </fieldset>
      <fieldset>
        <legend>"Where to?"</legend>
        <div class="choices three">
          for destination in Destination.all {
            <Choice
              group="destination"
              title="To {destination.label}"
              detail="{destination.turns()} turns"
              is_chosen={@settings.destination == destination}
              on.choose={@settings.destination = destination}
            />
          }
        </div>
      </fieldset>
      if game.is_under_way {
        <p class="warning">"Setting off ends the trip that you're on."</p>
      }
      <footer>
        <button type="button" on.click={on.close()}>"Cancel"</button>
        <button class="primary">"Set off"</button>
      </footer>
    </form>
  </dialog.Dialog>
}

view Choice(group: Literal, title: Str, detail: Str, is_chosen: Bool, on.choose) {
  <label class="choice">
    <input type="radio" name={group} checked={is_chosen} on.change={on.choose()}/>
    <span><b>{title}</b> <small>" {detail}"</small></span>
  </label>
}
