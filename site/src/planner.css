.planner {
  --line: calc(0.62 * var(--u));
  --caption: calc(0.42 * var(--u));

  position: absolute;
  z-index: 3;
  top: calc((var(--row-top) - 0.26) * var(--u) - 2 * var(--line) - var(--caption));
  left: calc(var(--row-left) * var(--u));
  width: calc(9 * var(--u));
}

.caption {
  margin: 0;
  font-size: max(11px, 0.19 * var(--u));
  line-height: var(--caption);
  text-align: center;
  animation: appear 0.4s;
}

.inviting { color: var(--mustard); font-weight: 700; }

.line {
  display: grid;
  grid-template: var(--line) / repeat(9, 1fr);
  margin-top: calc(0.05 * var(--u));
  border-radius: calc(0.16 * var(--u));
  background: #0002;
  font: 700 calc(0.36 * var(--u)) / 1 var(--font-heading);
  animation: appear 0.4s;
}

.line span {
  display: grid;
  place-content: center;
  margin: calc(0.05 * var(--u)) calc(0.1 * var(--u));
  border-radius: calc(0.1 * var(--u));
}

.chosen { background: #0005; box-shadow: 0 0 0 2px var(--cream); }
.planner:has(.chosen) .line:not(.chosen) { opacity: 0.65; }
.blank { background: var(--side); outline: 2px dashed #fff9; outline-offset: -2px; }
.scores { background: var(--mustard); color: var(--ink); }

@keyframes appear { from { opacity: 0; } }

@container (width < 700px) {
  .planner { --line: calc(0.72 * var(--u)); --caption: calc(0.5 * var(--u)); }
  .line { font-size: calc(0.46 * var(--u)); }
}

@media (orientation: landscape) and (width < 1000px) and (height < 500px) {
  .planner { --line: calc(0.54 * var(--u)); --caption: calc(0.36 * var(--u)); }
  .line { font-size: calc(0.4 * var(--u)); }
}

@media (568px <= width < 1000px) and (height < 320px) {
  .caption { margin-inline: calc(-1.5 * var(--u)); }
}
