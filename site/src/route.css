.route { display: flex; align-items: end; gap: 12px; width: min(100%, 1080px); margin: 0 auto 6px; }
.route > p { flex: none; width: 6.6rem; margin: 0; font-size: 0.85rem; line-height: 1.25; }
.route > p > *, .sign p > * { display: block; }

.strip { position: relative; flex: 1; min-width: 0; padding-top: 17px; }

.strip ol {
  display: grid;
  grid-auto-columns: minmax(0, 1fr);
  grid-auto-flow: column;
  height: 20px;
  margin: 0;
  padding: 0;
  border-radius: 10px;
  background: color-mix(in srgb, var(--foreground) 12%, transparent);
  list-style: none;
}

.strip li { display: grid; place-content: center; height: 20px; margin: 0; }
.passed { opacity: 0.3; }
.dot { width: 7px; height: 7px; border-radius: 50%; background: var(--side); }

.bend, .diamond {
  display: grid;
  place-content: center;
  border-radius: 18%;
  background: var(--mustard);
  color: var(--ink);
  rotate: 45deg;
}

.bend { width: 20px; height: 20px; border: 2px solid var(--side); font-size: 12px; }
.bend :global(svg), .diamond :global(svg) { rotate: -45deg; stroke-width: 3.2; }

.little-car {
  position: absolute;
  top: -5px;
  left: calc(var(--along) * 100%);
  width: 38px;
  translate: -50% 0;
  transition: left 0.9s ease-in-out;
  pointer-events: none;
}

.sign {
  position: absolute;
  z-index: 4;
  top: calc(0.55 * var(--u));
  left: 50%;
  display: flex;
  align-items: center;
  gap: calc(0.24 * var(--u));
  padding: calc(0.1 * var(--u)) calc(0.24 * var(--u)) calc(0.1 * var(--u)) calc(0.08 * var(--u));
  border-radius: calc(0.16 * var(--u));
  background: var(--ink);
  font-size: max(12px, 0.21 * var(--u));
  line-height: 1.25;
  white-space: nowrap;
  translate: -50% 0;
  animation: loom 0.5s;
}

.sign p { margin: 0; }
.sign b { color: var(--mustard); }

.diamond {
  width: calc(0.72 * var(--u));
  height: calc(0.72 * var(--u));
  border: 3px solid var(--ink);
  font-size: calc(0.38 * var(--u));
}

@keyframes loom { from { scale: 0.2; opacity: 0; } }

@container (width < 700px) {
  .route { display: block; margin: -14px auto 0; padding-inline: 2px; }
  .route > p { width: auto; font-size: 0.8rem; }
  .route > p > * { display: inline; }
  .little-car { top: 1px; width: 28px; }
  .dot { width: 5px; height: 5px; }

  /* Upright, the signs are narrow enough to stand side by side on the longest trip. */
  .strip li:has(.bend) { grid-template-columns: minmax(0, 18px); }
  .bend { width: auto; border-width: 0 0 3px; font-size: 10px; rotate: none; }
  .bend :global(svg) { rotate: none; }

  .sign { top: calc(2.1 * var(--u)); flex-direction: column; padding: 0 8px 6px; gap: 0; text-align: center; }
  .diamond { width: 36px; height: 36px; margin-block: -20px 6px; font-size: 18px; }
}

/* Sideways, the route is its own container, so a short strip gets the upright phone's signs. */
@media (orientation: landscape) and (width < 1000px) and (height < 500px) {
  .route { container-type: inline-size; grid-area: 1 / 1; align-self: start; margin: 0; }
  .strip { padding-top: 13px; }
  .little-car { top: 0; width: 26px; }

  .sign { top: calc(0.08 * var(--u)); width: max-content; padding-block: calc(0.07 * var(--u)); }
  .sign p > * { display: inline; }
  .diamond { width: calc(0.46 * var(--u)); height: calc(0.46 * var(--u)); border: 0; font-size: calc(0.3 * var(--u)); }
}
