// The inside of the car, as it looks from the front seat.

import ./commentary
import ./game
import ./laps { Controls, Lap }
import ./planner { Planner }
import ./reach { ReachLabel, RowPlaces }
import ./route { BendSign }
import ./scenery { RearWindow }
import ./scores { ScoreTag }
import ./seat { Side }
import ./sibling { Sibling }
import ./tiles { Tiles }

live status = if game.playback is some(now) {
  commentary.in_motion(now.turn, now.beat)
} else if game.is_target_refused {
  commentary.why_no_reach(game.trip)
} else if game.planned is some(turn) {
  commentary.forecast(turn, game.trip.vocabulary)
} else if game.hint is some(hint) {
  commentary.whisper(game.trip, hint)
} else {
  "{commentary.last_turn(game.trip)} {commentary.prompt(game.trip, game.is_computer_thinking)}"
}

// A phone's trays hold twelve tiles, and grow when a lap has more.
live is_crowded = Side.all.any(side => game.trip.seat.lap(side).size > 12)

pub view Car() {
  <div class="car" class.crowded={@is_crowded} data-swerve={game.swerve?.name}>
    <RearWindow/>
    <BendSign/>
    <div class="backrest"></div>
    for side in Side.all {
      <Sibling side={side}/>
      <ScoreTag side={side}/>
      <ReachLabel side={side}/>
    }
    <div class="cushion"></div>
    <div class="middle-seat"></div>
    <div class="floor"></div>
    <p class="commentary" class.long={@status.size > 60} role="status"><span>{@status}</span></p>
    <Planner/>
    <RowPlaces/>
    <Tiles/>
    for side in Side.all { <Lap side={side}/> }
    <Controls/>
  </div>
}
