// The two siblings. Both are drawn facing right, and the styles turn Ned around.

import ./banter { Expression }
import ./game
import ./seat { Side }

const speaking_time = 3s

table mouth(expression: Expression) -> Str {
  :calm      => "M108 157q16 11 32 0q-16 11-32 0Z"
  :thinking  => "M114 161q14 4 24-5q-10 9-24 5Z"
  :straining => "M108 154h32q5 7 0 14h-32q-5-7 0-14Z"
  :delighted => "M102 150q22 4 44 0q-22 44-44 0Z"
  :sulking   => "M110 166q14-12 28 0q-14-12-28 0Z"
  :startled  => "M114 162q10-22 20 0q-10 22-20 0Z"
}

table brows(expression: Expression) -> Str {
  :calm or :delighted    => "M88 104l18-2M140 102l18 2"
  :thinking              => "M88 106l18 1M140 101l18-2"
  :straining or :sulking => "M86 103l22 9M138 112l22-9"
  :startled              => "M88 103l18-6M140 97l18 6"
}

fn expression_of(side: Side) -> Expression {
  now = game.playback else return banter.expression(game.trip, side)
  if now.beat == :bending { :startled } else if now.turn.side == side { :straining } else { :calm }
}

pub view Sibling(side: Side) {
  live expression = expression_of(side)

  <svg
    class="sibling {side.name}"
    data-expression={@expression.name}
    viewBox="0 0 240 400"
    aria-hidden="true"
  >
    <Body/>
    <g class="head">
      if side == :left { <Bunches/> }
      <circle class="skin" cx="48" cy="122" r="14"/>
      <circle class="skin" cx="192" cy="122" r="14"/>
      <rect class="skin" x="50" y="44" width="140" height="142" rx="66"/>
      if side == :left { <Fringe/> } else { <Cap/> }
      <Face expression={@expression}/>
    </g>
    <Arms/>
  </svg>
  if game.playback is none and banter.remark(game.trip, side) is some(remark) {
    <Bubble key={game.trip.turns.size} side={side} remark={remark}/>
  }
}

// A timer takes it away, since reduced motion turns off the animation that fades it.
view Bubble(side: Side, remark: Str) {
  var is_said = false

  task fall_silent {
    await sleep(speaking_time)
    @is_said = true
  }

  if not @is_said {
    <p
      class="bubble {side.name}"
      style.animation-duration="{speaking_time.ms()}ms"
      aria-hidden="true"
    >
      {remark}
    </p>
  }
}

view Body() {
  <rect class="neck" x="102" y="170" width="36" height="40" rx="12"/>
  <path class="shirt" d="M52 400V244q0-44 50-48q18 20 36 0q50 4 50 48V400Z"/>
  <path class="stripes" d="M52 250H188M52 290H188M52 330H188M52 370H188"/>
  <path class="belt" d="M76 203L180 380"/>
}

view Arms() {
  for shoulder in [58, 182] {
    <g class="arm" class.inner={shoulder > 120} style.transform-origin="{shoulder}px 228px">
      <rect class="skin" x={shoulder - 13} y="228" width="26" height="116" rx="13"/>
      <circle class="skin" cx={shoulder} cy="340" r="18"/>
      <rect class="sleeve" x={shoulder - 19} y="210" width="38" height="72" rx="17"/>
    </g>
  }
}

view Bunches() {
  <circle class="hair" cx="42" cy="56" r="36"/>
  <circle class="hair" cx="198" cy="56" r="36"/>
}

view Fringe() {
  <path class="hair" d="M46 116Q38 32 120 32T194 116Q180 84 132 68Q90 102 46 116Z"/>
  <path class="bobbles" d="M48 72L68 46M192 72L172 46"/>
}

view Cap() {
  <path class="hair" d="M46 120L48 76H192L194 120L178 92L160 100L148 88H70Z"/>
  <path class="shirt" d="M47 86Q48 22 120 22T193 86Z"/>
  <path class="peak" d="M46 78H222q14 14-6 15H46Z"/>
  <circle class="peak" cx="120" cy="22" r="7"/>
}

view Face(expression: Expression) {
  <circle class="cheek" cx="80" cy="146" r="12"/>
  <circle class="cheek" cx="166" cy="146" r="12"/>
  <g class="eyes">
    <circle fill="white" cx="98" cy="122" r="13"/>
    <circle fill="white" cx="148" cy="122" r="13"/>
    <circle class="pupil" cx="102" cy="124" r="7"/>
    <circle class="pupil" cx="152" cy="124" r="7"/>
  </g>
  <path class="line" d={brows(expression)}/>
  <path class="line mouth" d={mouth(expression)}/>
}
