header { display: flex; align-items: center; gap: 8px; width: min(100%, 1080px); margin-inline: auto; }
hgroup { flex: 1; }
h1 { font-size: clamp(1.05rem, 4.4cqw, 1.6rem); font-weight: 800; line-height: 1.15; }
hgroup p { margin: 0; font-size: clamp(0.75rem, 3cqw, 0.95rem); line-height: 1.25; }

header button[aria-pressed] { background: none; color: inherit; }

@container (width < 700px) {
  header { gap: 0; }
  hgroup p { display: none; }
}

/* Sideways, the buttons share a line with the route, and the title is left to screen readers. */
@media (orientation: landscape) and (width < 1000px) and (height < 500px) {
  header { grid-area: 1 / 2; gap: 0; width: auto; height: 36px; }
  hgroup { position: absolute; width: 1px; height: 1px; overflow: hidden; clip-path: inset(50%); }
  .wide-only { display: none; }
}
