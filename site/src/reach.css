/* The label hangs under its sibling's score. */
.reach {
  --inset: calc(0.35 * var(--u));

  position: absolute;
  z-index: 4;
  top: calc(1.48 * var(--u));
  width: calc(2.45 * var(--u));
  margin: 0;
  padding-block: 0.15em;
  border-radius: 0.7em;
  background: #d9d2c5;
  color: var(--ink);
  font: 500 max(11px, 0.2 * var(--u)) / 1.1 var(--font-sans);
  text-align: center;
}

.reach.left { left: var(--inset); }
.reach.right { right: var(--inset); }
.ready { background: var(--mustard); font-weight: 700; }

.places {
  position: absolute;
  z-index: 7;
  top: calc((var(--row-top) - 0.06) * var(--u));
  left: calc(var(--row-left) * var(--u));
  display: grid;
  grid-template: calc(1.22 * var(--u)) / repeat(9, var(--u));
}

.place { position: relative; border-radius: calc(0.18 * var(--u)); }
.place:focus-visible { outline: 3px solid var(--cream); outline-offset: -1px; }
.open .place:hover, .place[aria-pressed="true"] { box-shadow: inset 0 0 0 3px var(--mustard); }

/* The tile that hovers over the chosen place counts as part of it. */
.place[aria-pressed="true"]::before { content: ""; position: absolute; inset: calc(-0.66 * var(--u)) 0 100%; }

.number { display: none; }

.open .number {
  position: absolute;
  inset: auto 0 0;
  display: block;
  width: 1.5em;
  margin-inline: auto;
  border-radius: 1em;
  background: var(--mustard);
  color: var(--ink);
  font: 800 max(11px, 0.2 * var(--u)) / 1.1 var(--font-heading);
  text-align: center;
}

@container (width < 700px) {
  .reach {
    --inset: calc(0.2 * var(--u));

    top: calc(1.45 * var(--u));
    width: calc(2.8 * var(--u));
    font-size: max(10px, 0.29 * var(--u));
  }
}

@media (orientation: landscape) and (width < 1000px) and (height < 500px) {
  .reach { --inset: calc(0.08 * var(--u)); top: calc(1.07 * var(--u)); width: calc(2.82 * var(--u)); }
}

@media (568px <= width < 1000px) and (height < 320px) {
  .reach { top: calc(1.12 * var(--u)); width: calc(3.9 * var(--u)); }
}
