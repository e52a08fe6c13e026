// The inside of the car, as it looks from the front seat.

import ./seat { Side }
import ./sibling { Sibling }
import ./tiles { Tiles }

pub view Car() {
  <div class="car">
    <div class="backrest"></div>
    for side in Side.all { <Sibling side={side}/> }
    <div class="cushion"></div>
    <div class="middle-seat"></div>
    <div class="floor"></div>
    <Tiles/>
  </div>
}
