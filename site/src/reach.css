.places {
  position: absolute;
  z-index: 7;
  top: calc((var(--row-top) - 0.06) * var(--u));
  left: calc(var(--row-left) * var(--u));
  display: grid;
  grid-template: calc(1.22 * var(--u)) / repeat(9, var(--u));
}

.place { position: relative; border-radius: calc(0.18 * var(--u)); }
.place:focus-visible { outline: 3px solid var(--cream); outline-offset: -1px; }
.open .place:hover, .place[aria-pressed="true"] { box-shadow: inset 0 0 0 3px var(--mustard); }

/* The tile that hovers over the chosen place counts as part of it. */
.place[aria-pressed="true"]::before { content: ""; position: absolute; inset: calc(-0.66 * var(--u)) 0 100%; }

.number { display: none; }

.open .number {
  position: absolute;
  inset: auto 0 0;
  display: block;
  width: 1.5em;
  margin-inline: auto;
  border-radius: 1em;
  background: var(--mustard);
  color: var(--ink);
  font: 800 max(11px, 0.2 * var(--u)) / 1.1 var(--font-heading);
  text-align: center;
}
