/* A tile is placed by its top left corner, at --x and --y, in a square that's --size wide. */
.tile {
  position: absolute;
  z-index: 5;
  top: 0;
  left: 0;
  display: grid;
  place-content: center;
  width: calc(0.88 * var(--u));
  height: calc(0.86 * var(--u));
  border-radius: 16%;
  background: linear-gradient(#fffaf0, #f6e7c6);
  box-shadow: 0 calc(0.07 * var(--u)) 0 #c9a86f, 0 calc(0.11 * var(--u)) calc(0.08 * var(--u)) #0006;
  color: var(--ink);
  font: 800 calc(0.56 * var(--u)) / 1 var(--font-heading);
  transform-origin: 0 0;
  transform: translate(calc(var(--x) * var(--u)), calc(var(--y) * var(--u))) scale(var(--size))
    translate(calc(0.06 * var(--u)), calc(0.03 * var(--u)));
  transition: transform 0.38s cubic-bezier(0.3, 0, 0.25, 1.12);
  pointer-events: none;

  --column: mod(var(--place), var(--lap-columns));
  --size: var(--lap-pitch);
  --y: calc(var(--lap-top) + (var(--place) - var(--column)) / var(--lap-columns) * var(--size));
}

[data-area="left"] { --x: calc(var(--lap-inset) + var(--column) * var(--size)); }
[data-area="right"] { --x: calc(var(--width) - var(--lap-inset) - (var(--column) + 1) * var(--size)); }
[data-area="row"] { --x: calc(var(--row-left) + var(--place)); --y: var(--row-top); --size: 1; }

.held { z-index: 6; box-shadow: 0 0 0 3px var(--mustard), 0 calc(0.12 * var(--u)) calc(0.1 * var(--u)) #0008; }

/* On a phone, whichever way up, a picked tile waits in its lap. */
@container (width < 700px) {
  .held { background: var(--ink); color: var(--cream); }
}

@media (orientation: landscape) and (width < 1000px) and (height < 500px) {
  .held { background: var(--ink); color: var(--cream); }
}

@container (width >= 700px) {
  .held {
    --x: calc(var(--row-left) + var(--row-place) * 1.03 - 0.12);
    --y: calc(var(--row-top) - 0.06);
    --size: 1;

    cursor: pointer;
    pointer-events: auto;
  }
}

/* A reach's tile hovers over its place, where the second line above the row would be. */
.held.reaching {
  --x: calc(var(--row-left) + var(--row-place) + 0.15);
  --y: calc(var(--row-top) - 0.7);
  --size: 0.7;

  pointer-events: none;
}

.scored {
  background: linear-gradient(#ffe08a, var(--mustard));
  animation: hop 0.5s calc(var(--place) * 50ms);
}

.loose::after {
  content: "";
  position: absolute;
  inset: -7% -7% -14%;
  border: 3px dotted var(--mustard);
  border-radius: 22%;
  animation: rattle 0.5s infinite alternate;
}

@keyframes hop { 40% { translate: 0 calc(-0.28 * var(--u)); } }
@keyframes rattle { from { rotate: -4deg; } to { rotate: 4deg; } }
