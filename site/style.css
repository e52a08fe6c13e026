@import "stet/look";

@palette { color: #1f6663; gray: warm }

:root {
  --font-heading: ui-rounded, "Arial Rounded MT Bold", "Trebuchet MS", system-ui, sans-serif;
  --radius: 12px;

  --ink: #2f2420;
  --cream: #fff6e3;
  --mustard: #f4b942;
  --paint: #b8432f;
  --upholstery: #24706c;
}

body { overflow-x: clip; }
html { background: light-dark(#fbf2df, #1b1a22); }

main {
  container-type: inline-size;
  display: grid;
  gap: 12px;
  max-width: 1400px;
  margin-inline: auto;
  padding: 12px clamp(6px, 2vw, 24px) 40px;
}

dialog { width: min(34rem, 100vw - 24px); max-width: none; }

/* Whatever belongs to a sibling has the class of their side, and so their color. */
.left { --side: #d24a35; }
.right { --side: #4468c9; }

@media (prefers-reduced-motion: reduce) {
  *, ::before, ::after { animation: none !important; transition: none !important; }
}
