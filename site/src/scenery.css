.window {
  --late: calc(var(--progress) * var(--progress) * 100%);

  position: absolute;
  inset: calc(0.3 * var(--u)) calc(2.95 * var(--u)) auto;
  height: calc((var(--backrest-top) - 0.25) * var(--u));
  overflow: hidden;
  border: calc(0.08 * var(--u)) solid #3b3230;
  border-radius: var(--u) var(--u) 0 0;
  background: linear-gradient(
    color-mix(in oklab, #74c0ea, #5b4a9e var(--late)),
    color-mix(in oklab, #e2f4f4, #ff9d5c var(--late)) 50%
  );
}

svg, .dusk { position: absolute; inset: 0; width: 100%; height: 100%; max-width: none; }
.dusk { background: #8a2f4f; opacity: calc(var(--progress) * var(--progress) * 0.25); }

.sun { fill: #ffe9a0; translate: 0 calc(var(--progress) * 58px); transition: translate 1s; }
.clouds { fill: #fffd; animation: drift 24s ease-in-out infinite alternate; }
.far { fill: #8fb4c9; }
.near { fill: #6fae79; }
.field { fill: #a8cc6e; }
.road { fill: #5d5a63; stroke: #efe3c2; stroke-width: 2; transition: d 0.8s; }

.dashes {
  fill: none;
  stroke: #ffe9a0;
  stroke-width: 4;
  stroke-dasharray: 14 14;
  transition: d 0.8s;
  animation: recede 0.7s linear infinite;
}

/* The scale spreads the trees along the road for someone who has turned motion off. */
.tree {
  scale: calc(0.62 - var(--order) * 0.07);
  transform-origin: 450px 126px;
  animation: shrink 9s calc(var(--order) * -1.125s) cubic-bezier(0.1, 0.6, 0.3, 0.92) infinite;
}

.parked * { animation-play-state: paused; }

@keyframes drift { to { translate: 60px 0; } }
@keyframes recede { to { stroke-dashoffset: 28; } }

@keyframes shrink {
  0% { scale: 1.1; }
  85% { opacity: 1; }
  100% { scale: 0.06; opacity: 0; }
}

@container (width < 700px) {
  .window { inset-inline: calc(0.7 * var(--u)); }
}

@media (orientation: landscape) and (width < 1000px) and (height < 500px) {
  .window { display: none; }
}
