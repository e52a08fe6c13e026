.sibling {
  position: absolute;
  top: calc(var(--sibling-top) * var(--u));
  width: calc(var(--sibling-width) * var(--u));
  overflow: visible;
  rotate: var(--lean, 0deg);
  transform-origin: 50% 100%;
  transition: rotate 0.4s;
}

.left { left: calc(0.15 * var(--u)); --skin: #b9774e; --hair: #33201c; }
.right { right: calc(0.15 * var(--u)); --skin: #c98a5e; --hair: #3d251d; scale: -1 1; }

.skin { fill: var(--skin); }
.neck { fill: color-mix(in srgb, var(--skin), black 16%); }
.hair { fill: var(--hair); }
.shirt { fill: var(--side); }
.peak { fill: color-mix(in srgb, var(--side), black 28%); }
.cheek { fill: #e2574c; opacity: 0.35; }
.pupil { fill: #2b1b17; }
.stripes { stroke: #fff6e3; stroke-width: 13; opacity: 0.85; }
.belt { stroke: #3b3230; stroke-width: 22; }
.bobbles { stroke: var(--mustard); stroke-width: 12; stroke-linecap: round; }
.line { fill: none; stroke: #2b1b17; stroke-width: 5; stroke-linecap: round; }

.eyes { transform-origin: 120px 122px; animation: blink 5.3s infinite; }
.right .eyes { animation-duration: 6.7s; }

@keyframes blink {
  0%, 96%, 100% { scale: 1 1; }
  98% { scale: 1 0.1; }
}
