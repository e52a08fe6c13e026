// The view through the rear window. The sun sinks as the trip goes on, and the road winds.

import ./game
import ./seat { Side }

table road_path(bend: Side?) -> Str {
  none         => "M450 128C450 150 450 190 450 250"
  some(:left)  => "M450 128C520 140 520 175 360 250"
  some(:right) => "M450 128C380 140 380 175 540 250"
}

table road_outline(bend: Side?) -> Str {
  none         => "M446 128C420 150 370 190 290 250H610C530 190 480 150 454 128Z"
  some(:left)  => "M444 128C490 140 440 175 190 250H530C600 175 550 140 456 128Z"
  some(:right) => "M444 128C350 140 300 175 370 250H710C460 175 410 140 456 128Z"
}

pub view RearWindow() {
  live progress = F64(game.trip.turns.size) / F64(game.trip.road.size)

  <div class="window" class.parked={game.trip.is_over()} style.--progress={@progress}>
    <svg viewBox="0 0 900 240" preserveAspectRatio="xMidYMid slice" aria-hidden="true">
      <circle class="sun" cx="668" cy="44" r="26"/>
      <g class="clouds">
        <Cloud x={150} y={44}/>
        <Cloud x={380} y={30}/>
        <Cloud x={740} y={66}/>
      </g>
      <path
        class="far"
        d="M0 110L90 70L170 104L260 58L380 116L480 92L560 118L690 72L780 102L900 64V240H0Z"
      />
      <path class="near" d="M0 122Q120 88 260 118T520 124T900 104V240H0Z"/>
      <path class="field" d="M0 140Q450 114 900 140V240H0Z"/>
      <path class="road" d={road_outline(game.trip.bend())}/>
      <path class="dashes" d={road_path(game.trip.bend())}/>
      for order in 0..8 { <Tree order={order}/> }
    </svg>
    <div class="dusk"></div>
  </div>
}

view Cloud(x: Int, y: Int) {
  <path d="M{x} {y}a14 14 0 0 1 24-12a20 20 0 0 1 36 2a12 12 0 0 1 10 22H{x}a6 6 0 0 1 0-12Z"/>
}

// Each tree starts beside the car and shrinks toward the horizon.
view Tree(order: Int) {
  x = if order % 2 == 0 { -110 - order * 45 } else { 970 + order * 45 }

  <g class="tree" style.--order={order}>
    <rect x={x - 9} y="210" width="18" height="70" fill="#6b4630"/>
    if order % 3 == 0 {
      <path d="M{x} 30l48 95h-22l44 100h-140l44-100h-22Z" fill="#24654b"/>
    } else {
      <circle cx={x} cy="160" r="72" fill="#3d8a4f"/>
      <circle cx={x - 20} cy="140" r="36" fill="#55a35c"/>
    }
  </g>
}
