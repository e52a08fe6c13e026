.example { margin-block: 12px; padding: 14px 10px; border-radius: var(--radius); background: var(--upholstery); }
.example p { margin: 10px 0; color: var(--cream); font-size: 0.85rem; text-align: center; }
.strip { display: grid; grid-template-columns: repeat(13, 1fr); gap: 3px; }

.strip span {
  display: grid;
  place-content: center;
  aspect-ratio: 1;
  border-radius: 16%;
  background: var(--cream);
  color: var(--ink);
  font: 800 1rem / 1 var(--font-heading);
}

.strip .off { background: #0004; color: var(--cream); }
.strip .word { background: var(--mustard); }
.middle { outline: 2px dashed var(--mustard); outline-offset: 1px; }

ol { display: grid; gap: 8px; margin: 0; padding-left: 1.4em; }
li { margin: 0; }
.muted { margin: 10px 0 0; font-size: 0.85rem; }
footer { display: flex; justify-content: end; margin-top: 12px; }
