.sibling {
  position: absolute;
  top: calc(var(--sibling-top) * var(--u));
  width: calc(var(--sibling-width) * var(--u));
  overflow: visible;
  rotate: var(--lean, 0deg);
  transform-origin: 50% 100%;
  transition: rotate 0.4s;
}

.sibling.left { left: calc(0.15 * var(--u)); --skin: #b9774e; --hair: #33201c; }
.sibling.right { right: calc(0.15 * var(--u)); --skin: #c98a5e; --hair: #3d251d; scale: -1 1; }

.skin { fill: var(--skin); }
.neck { fill: color-mix(in srgb, var(--skin), black 16%); }
.hair { fill: var(--hair); }
.shirt { fill: var(--side); }
.sleeve { fill: color-mix(in srgb, var(--side), black 12%); }
.peak { fill: color-mix(in srgb, var(--side), black 28%); }
.cheek { fill: #e2574c; opacity: 0.35; }
.pupil { fill: #2b1b17; }
.stripes { stroke: #fff6e3; stroke-width: 13; opacity: 0.85; }
.belt { stroke: #3b3230; stroke-width: 22; }
.bobbles { stroke: var(--mustard); stroke-width: 12; stroke-linecap: round; }
.line { fill: none; stroke: #2b1b17; stroke-width: 5; stroke-linecap: round; }

.mouth { fill: #6e1f1c; stroke-linejoin: round; }

.head { transform-origin: 120px 180px; transition: rotate 0.4s; }
.arm { rotate: 9deg; transition: rotate 0.3s; }
.arm.inner { rotate: -9deg; }

[data-expression="thinking"] .head { rotate: 6deg; }
[data-expression="thinking"] .pupil { translate: 1px 3px; }
[data-expression="sulking"] .head { rotate: -7deg; }
[data-expression="sulking"] .pupil { translate: -8px 0; }
[data-expression="startled"] .pupil { translate: -4px -2px; }
[data-expression="straining"] .mouth { fill: white; stroke-width: 3.5; }
[data-expression="straining"] .arm { rotate: -48deg; }
[data-expression="delighted"] .arm { animation: cheer 1.8s; --raised: 160deg; }
[data-expression="delighted"] .inner { --raised: -150deg; }

@keyframes cheer { 20%, 75% { rotate: var(--raised); } }

.bubble {
  position: absolute;
  z-index: 4;
  top: calc(1.95 * var(--u));
  width: max-content;
  max-width: calc(3.8 * var(--u));
  margin: 0;
  padding: calc(0.12 * var(--u)) calc(0.22 * var(--u));
  border-radius: calc(0.3 * var(--u));
  background: white;
  box-shadow: 0 3px 0 #0003;
  color: var(--ink);
  font: 800 max(12px, 0.24 * var(--u)) / 1.2 var(--font-heading);
  animation: speak both;
}

.bubble.left { left: calc(2.85 * var(--u)); border-bottom-left-radius: 0; transform-origin: 0 100%; }
.bubble.right { right: calc(2.85 * var(--u)); border-bottom-right-radius: 0; transform-origin: 100% 100%; }

@keyframes speak {
  0%, 100% { scale: 0.6; opacity: 0; }
  6%, 92% { scale: 1; opacity: 1; }
}

.eyes { transform-origin: 120px 122px; animation: blink 5.3s infinite; }
.right .eyes { animation-duration: 6.7s; }

@keyframes blink {
  0%, 96%, 100% { scale: 1 1; }
  98% { scale: 1 0.1; }
}

/* On a phone the bubble goes between the heads, above the words on the bend's sign. */
@container (width < 700px) {
  .bubble { top: calc(1.4 * var(--u)); max-width: calc(3.2 * var(--u)); padding-inline: 6px; }
  .bubble.left { left: calc(3.05 * var(--u)); }
  .bubble.right { right: calc(3.05 * var(--u)); }
}

/* Sideways, the bubble goes below its sibling's chin, clear of the row and the lines above it. */
@media (orientation: landscape) and (width < 1000px) and (height < 500px) {
  .sibling.left { left: calc(0.5 * var(--u)); }
  .sibling.right { right: calc(0.5 * var(--u)); }

  .bubble {
    top: auto;
    bottom: calc((var(--height) - var(--row-top) - 1.1) * var(--u));
    max-width: calc(2.8 * var(--u));
    padding-inline: 6px;
  }

  .bubble.left { left: calc(0.1 * var(--u)); }
  .bubble.right { right: calc(0.1 * var(--u)); }
}

@media (568px <= width < 1000px) and (height < 320px) {
  .sibling.left { left: var(--u); }
  .sibling.right { right: var(--u); }
  .bubble { max-width: calc(4.6 * var(--u)); }
}
