@import "stet/look";

@palette { color: #1f6663; gray: warm }

:root {
  --font-heading: ui-rounded, "Arial Rounded MT Bold", "Trebuchet MS", system-ui, sans-serif;
  --radius: 12px;

  --ink: #2f2420;
  --cream: #fff6e3;
  --mustard: #f4b942;
  --paint: #b8432f;
  --upholstery: #24706c;
}

body { overflow-x: clip; }
html { background: light-dark(#fbf2df, #1b1a22); }

main {
  container-type: inline-size;
  display: grid;
  gap: 12px;
  max-width: 1400px;
  margin-inline: auto;
  padding: 12px clamp(6px, 2vw, 24px) 40px;
}

/* This query, here and in the views' sheets, is for a phone held sideways. That gets a squat version
   of the wide layout. Main stops being a container, so the upright phone's rules don't apply. */
@media (orientation: landscape) and (width < 1000px) and (height < 500px) {
  main { container-type: normal; grid-template-columns: minmax(0, 1fr) auto; gap: 4px 8px; padding: 0 4px 24px; }
  main > * { grid-column: 1 / -1; }
}

dialog { width: min(34rem, 100vw - 24px); max-width: none; }

/* Whatever belongs to a sibling has the class of their side, and so their color. */
.left { --side: #d24a35; }
.right { --side: #4468c9; }

@media (prefers-reduced-motion: reduce) {
  *, ::before, ::after { animation: none !important; transition: none !important; }
}
