hgroup { text-align: center; }
hgroup h2 { font-size: 1.8rem; font-weight: 800; }

.results { display: grid; grid-template-columns: 1fr 1fr; gap: 12px; margin-block: 16px; }
.result { overflow: hidden; padding-bottom: 12px; border: 2px solid var(--side); border-radius: var(--radius); }
.winner { box-shadow: 0 0 0 4px var(--mustard); }

.result h3 {
  display: flex;
  align-items: center;
  justify-content: space-between;
  padding: 8px 12px;
  background: var(--side);
  color: white;
}

.result strong { font-size: 1.8rem; font-weight: 800; line-height: 1; }
.result p, .result h4 { margin: 10px 12px 0; font-size: 0.85rem; }
.result .made { font-weight: 700; }
.result .missed { margin-top: 2px; color: var(--muted-foreground); }
.result h4 { color: var(--muted-foreground); font-family: var(--font-sans); }

footer { display: flex; justify-content: end; gap: 8px; }
