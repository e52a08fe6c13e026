// The road ahead: a strip that shows every bend of the trip, and a sign for this turn's.

import icons { Icon }
import ./commentary { name }
import ./game
import ./seat { Side }
import ./trip { Stretch, side_at }

pub view Route() {
  live played = game.trip.turns.size
  live total = game.trip.road.size
  live place = game.settings.destination.label

  <section class="route" aria-label="The route">
    <p>
      if game.trip.is_over() {
        <b>"Arrived"</b>
        <span>" at {@place}"</span>
      } else {
        <b>"Turn {@played + 1} of {@total}"</b>
        <span>" to {@place}"</span>
      }
    </p>
    <div class="strip" style.--along={(F64(@played) + 0.5) / F64(@total + 1)}>
      <ol>
        for turn, stretch in game.trip.road key turn {
          <Marker turn={turn} stretch={stretch} is_passed={turn < @played}/>
        }
        <li class="finish" aria-hidden="true"><Icon name={icons.flag}/></li>
      </ol>
      <LittleCar/>
    </div>
  </section>
}

view Marker(turn: Int, stretch: Stretch, is_passed: Bool) {
  side = side_at(turn)

  <li class={side.name} class.passed={is_passed} aria-hidden={stretch == :straight}>
    match stretch {
      :straight => <span class="dot"></span>
      :bend(toward) => {
        label = "Turn {turn + 1}: a bend slides everything {toward.name} after {name(side)}'s move"
        <span class="bend" role="img" tabindex="0" aria-label={label} data-tip={label}>
          <Arrow toward={toward}/>
        </span>
      }
    }
  </li>
}

view LittleCar() {
  <svg class="little-car" viewBox="0 0 40 22" aria-hidden="true">
    <path
      d="M2 17V10L6 2H24L30 9L38 11V17Z"
      fill="#b8432f"
      stroke="#b8432f"
      stroke-width="3"
      stroke-linejoin="round"
    />
    <path d="M6 9L8.5 3.5H14V9ZM16.5 9V3.5H23L27 9Z" fill="#e2f4f4"/>
    <circle cx="10" cy="17.5" r="3.5" fill="#ddd" stroke="#2f2420" stroke-width="2"/>
    <circle cx="30" cy="17.5" r="3.5" fill="#ddd" stroke="#2f2420" stroke-width="2"/>
  </svg>
}

view Arrow(toward: Side) {
  <Icon name={if toward == :left { icons.corner_up_left } else { icons.corner_up_right }}/>
}

pub view BendSign() {
  if game.trip.bend() is some(toward) {
    <div class="sign" key={game.trip.turns.size}>
      <span class="diamond"><Arrow toward={toward}/></span>
      <p><b>"Bend after this move"</b> <span>" Everything slides {toward.name}"</span></p>
    </div>
  }
}
