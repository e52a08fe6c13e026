.lap, .controls { position: absolute; z-index: 3; }

.lap {
  --pitch: calc(var(--lap-pitch) * var(--u));
  --rim: calc(0.09 * var(--u));

  top: calc(var(--lap-top) * var(--u) - var(--rim));
  display: grid;
  grid-template: repeat(var(--lap-rows), var(--pitch)) / repeat(var(--lap-columns), var(--pitch));
  padding: var(--rim);
  border-radius: calc(0.22 * var(--u));
  background: color-mix(in srgb, var(--side) 30%, #2b2524);
  transition: background 0.3s, box-shadow 0.3s;
}

.lap.left { left: calc(var(--lap-inset) * var(--u) - var(--rim)); }
.lap.right { right: calc(var(--lap-inset) * var(--u) - var(--rim)); direction: rtl; }
.lap.active { background: var(--side); box-shadow: 0 0 0 2px var(--cream); }

.socket {
  border-radius: 20%;
  color: transparent;
  font: 800 calc(0.5 * var(--pitch)) / 1 var(--font-heading);
  text-align: center;
}

.socket:enabled:hover, .socket:focus-visible { background: var(--mustard); }
.socket:focus-visible { outline: 3px solid var(--cream); outline-offset: -1px; }
.socket[aria-pressed="true"] { background: #0004; color: #fff9; }

.controls {
  --controls-width: 2.76;

  top: calc((var(--lap-top) - 0.09) * var(--u));
  left: calc((var(--width) - var(--controls-width)) / 2 * var(--u));
  display: grid;
  grid-template: calc(0.95 * var(--u)) calc(0.62 * var(--u)) / 1fr 1fr;
  gap: calc(0.16 * var(--u)) calc(0.08 * var(--u));
  width: calc(var(--controls-width) * var(--u));
}

.controls button {
  display: flex;
  align-items: center;
  justify-content: center;
  gap: 0.3em;
  border-radius: calc(0.18 * var(--u));
  white-space: nowrap;
}

.controls button:disabled { opacity: 0.4; }
.controls button:focus-visible { outline: 3px solid var(--cream); outline-offset: 2px; }

.major {
  --face: var(--side);

  grid-column: span 2;
  background: var(--face);
  box-shadow: 0 4px 0 color-mix(in srgb, var(--face), black 35%);
  color: white;
  font: 800 calc(0.38 * var(--u)) / 1 var(--font-heading);
}

.right .major { flex-direction: row-reverse; }
.major.scoring { --face: var(--mustard); color: var(--ink); }
.major:enabled:active { translate: 0 3px; box-shadow: none; }

.minor { background: #fff2; color: var(--cream); font-size: max(12px, 0.2 * var(--u)); font-weight: 600; }
.minor:enabled:hover { background: #fff4; }

.count { padding-inline: 0.4em; border-radius: 1em; background: var(--mustard); color: var(--ink); }

@container (width < 700px) {
  .controls {
    --controls-width: 8.8;

    top: calc((var(--height) - 1.6) * var(--u));
    grid-template: calc(1.25 * var(--u)) / 1fr 1.6fr 1fr;
    gap: calc(0.2 * var(--u));
  }

  .major { grid-area: 1 / 2; font-size: calc(0.5 * var(--u)); }
  .minor { font-size: 14px; }
}

@media (orientation: landscape) and (width < 1000px) and (height < 500px) {
  .controls {
    --controls-width: 3.9;

    grid-template-rows: calc(1.7 * var(--u)) calc(1.3 * var(--u));
  }

  .major { font-size: calc(0.5 * var(--u)); }
  .minor { font-size: max(12px, 0.3 * var(--u)); }
}

@media (568px <= width < 1000px) and (height < 320px) {
  .controls { grid-template-rows: calc(1.02 * var(--u)) var(--u); }
  .minor { padding-inline: 2px; font-size: max(11px, 0.3 * var(--u)); }
}
