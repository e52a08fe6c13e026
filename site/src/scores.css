.tag {
  position: absolute;
  z-index: 4;
  top: calc(0.62 * var(--u));
  display: flex;
  align-items: center;
  justify-content: space-between;
  width: calc(2.05 * var(--u));
  height: calc(0.78 * var(--u));
  margin: 0;
  padding-inline: calc(0.2 * var(--u));
  border-radius: calc(0.24 * var(--u));
  background: var(--cream);
  box-shadow: 0 2px 0 #0003;
  color: color-mix(in srgb, var(--side), black 15%);
  font: 800 calc(0.28 * var(--u)) / 1 var(--font-heading);
  transition: background 0.3s, color 0.3s;
}

.tag.left { left: calc(0.55 * var(--u)); rotate: -3deg; }
.tag.right { right: calc(0.55 * var(--u)); rotate: 3deg; }
.tag.playing { background: var(--side); color: white; }
.tag small { display: block; color: inherit; font: 400 max(10px, 0.16 * var(--u)) / 1.2 var(--font-sans); }
.score { font-size: calc(0.5 * var(--u)); font-weight: 800; animation: bump 0.5s; }

@keyframes bump { 35% { scale: 1.5; } }

.scored-words {
  display: grid;
  grid-template-columns: 1fr 1fr;
  gap: 16px;
  width: min(100%, 1080px);
  margin: 8px auto 0;
  padding-inline: 6px;
}

.words.right { text-align: right; }
.words h2 { font-size: 0.95rem; }
.words p { margin: 4px 0 0; }
.words ol { display: flex; flex-wrap: wrap; gap: 6px; margin: 6px 0 0; padding: 0; list-style: none; }
.words.right ol { justify-content: end; }

.words li {
  margin: 0;
  padding: 3px 10px;
  border-radius: 8px;
  background: var(--side);
  color: white;
  font-weight: 700;
  letter-spacing: 0.04em;
}

.words b { color: #ffe9b3; }

@container (width < 700px) {
  .tag { top: calc(0.35 * var(--u)); width: calc(2.7 * var(--u)); height: var(--u); font-size: 13px; }
  .tag.left { left: calc(0.3 * var(--u)); }
  .tag.right { right: calc(0.3 * var(--u)); }
}

@media (orientation: landscape) and (width < 1000px) and (height < 500px) {
  .tag { top: calc(0.14 * var(--u)); width: calc(2.55 * var(--u)); height: calc(0.84 * var(--u)); font-size: 13px; }
  .tag.left { left: calc(0.22 * var(--u)); }
  .tag.right { right: calc(0.22 * var(--u)); }
}

@media (568px <= width < 1000px) and (height < 320px) {
  .tag { width: calc(3.6 * var(--u)); }
}
