/* Everything in the car is measured in --u, which is the width of one place in the row. */
.car {
  --u: min(100cqw / 15, max(52px, (100dvh - 150px) / 8.9));
  --width: 15;
  --height: 8.9;
  --sibling-top: 1.45;
  --sibling-width: 2.7;
  --backrest-top: 2.85;
  --planner-height: 1.5;
  --row-left: 3;
  --row-top: 4.95;
  --floor-top: 6.75;
  --lap-top: 7.05;
  --lap-inset: 0.35;
  --lap-columns: 7;
  --lap-rows: 2;
  --lap-pitch: 0.78;

  position: relative;
  width: calc(var(--width) * var(--u));
  height: calc(var(--height) * var(--u));
  margin-inline: auto;
  overflow: clip;
  border-radius: calc(1.7 * var(--u)) calc(1.7 * var(--u)) 18px 18px;
  background: linear-gradient(#e6d2ab, #d3b98b 40%);
  box-shadow: 0 0 0 6px var(--paint), 0 18px 36px -12px #0007;
  color: var(--cream);
  user-select: none;
  transform-origin: 50% 100%;
  transition: rotate 0.4s;
}

.car[data-swerve="left"] { --lean: -7deg; rotate: -1.2deg; }
.car[data-swerve="right"] { --lean: 7deg; rotate: 1.2deg; }

.backrest, .cushion, .floor, .middle-seat { position: absolute; }

.backrest {
  inset: calc(var(--backrest-top) * var(--u)) calc(0.1 * var(--u)) 0;
  border-radius: calc(0.6 * var(--u));
  background:
    linear-gradient(#fff2, transparent 8%, #0003 60%),
    linear-gradient(90deg, #0002 2px, transparent 2px)
      calc((var(--row-left) - 0.1) * var(--u) - 1px) 0 / var(--u),
    var(--upholstery);
}

.cushion {
  inset: calc((var(--row-top) + 0.72) * var(--u)) 0 0;
  border-radius: calc(0.3 * var(--u));
  background: linear-gradient(
    #3c8a84 calc(0.42 * var(--u)),
    #7fb8ae 0 calc(0.42 * var(--u) + 2px),
    #1a4c4b 0
  );
}

.floor { inset: calc(var(--floor-top) * var(--u)) 0 0; background: #2b2524; }

.middle-seat {
  top: calc((var(--row-top) - var(--planner-height)) * var(--u));
  left: calc((var(--row-left) + 3.97) * var(--u));
  width: calc(1.06 * var(--u));
  height: calc((var(--planner-height) + 1.1) * var(--u));
  border-radius: calc(0.2 * var(--u));
  outline: 2px dashed var(--mustard);
  outline-offset: -2px;
  background: linear-gradient(#f4b9422b 45%, #f4b942cc);
}

.commentary {
  position: absolute;
  z-index: 3;
  inset: calc((var(--row-top) + 1.17) * var(--u)) 12px calc((var(--height) - var(--floor-top)) * var(--u));
  display: grid;
  place-content: center;
  margin: 0;
  font: 700 max(14px, 0.26 * var(--u)) / 1.2 var(--font-heading);
  text-align: center;
}

/* On a phone the row takes the whole width, and the siblings sit up behind it. */
@container (width < 700px) {
  .car {
    --u: min(100cqw / 9.3, 58px);
    --width: 9.3;
    --height: calc(11.15 + var(--lap-rows) * var(--lap-pitch));
    --sibling-top: 1.5;
    --sibling-width: 2.5;
    --backrest-top: 4.1;
    --planner-height: 1.7;
    --row-left: 0.15;
    --row-top: 6.35;
    --floor-top: 8.85;
    --lap-top: 9.15;
    --lap-inset: 0.22;
    --lap-columns: 4;
    --lap-rows: 3;
    --lap-pitch: 1.06;

    border-radius: var(--u) var(--u) 14px 14px;
    box-shadow: 0 0 0 3px var(--paint);
  }

  .car.crowded { --lap-rows: 4; }
  .commentary.long { font-size: clamp(12px, 0.36 * var(--u), 14px); }
  .backrest { z-index: 1; border-radius: calc(0.3 * var(--u)); }
  .cushion, .floor, .middle-seat { z-index: 2; }
}

/* Sideways, the car fills the window below the route, and its trays hold fifteen tiles. */
@media (orientation: landscape) and (width < 1000px) and (height < 500px) {
  .car {
    --u: min((100cqw - 8px) / 15, max(32px, (100dvh - 44px) / 7.5));
    --height: 7.5;
    --sibling-top: 1.02;
    --sibling-width: 2;
    --backrest-top: 0.76;
    --planner-height: 1.38;
    --row-top: 2.48;
    --floor-top: 4.16;
    --lap-top: 4.3;
    --lap-inset: 0.2;
    --lap-columns: 5;
    --lap-rows: 3;
    --lap-pitch: 1.02;

    border-radius: calc(0.5 * var(--u)) calc(0.5 * var(--u)) 14px 14px;
    box-shadow: 0 0 0 3px var(--paint);
  }

  .commentary.long { font-size: clamp(11px, 0.32 * var(--u), 14px); }
}

/* This query, here and in the views' sheets, is for a short phone held sideways, down to 568 by 232.
   The car is wider and lower, and each tray has two lines of seven. */
@media (568px <= width < 1000px) and (height < 320px) {
  .car {
    --u: min((100cqw - 8px) / 19, max(29px, (100dvh - 44px) / 6.48));
    --width: 19;
    --height: 6.48;
    --sibling-top: 1.2;
    --row-left: 5;
    --lap-columns: 7;
    --lap-rows: 2;
  }

  .commentary { font-size: min(14px, 0.42 * var(--u)); }
  .commentary.long { font-size: min(14px, 0.38 * var(--u)); }
}
