fieldset { margin: 0; padding: 0; border: 0; }
.choices { display: grid; gap: 8px; }
.two { grid-template-columns: 1fr 1fr; }
.three { grid-template-columns: repeat(auto-fit, minmax(7.5rem, 1fr)); }

.choice {
  display: flex;
  align-items: center;
  gap: 10px;
  padding: 8px 10px;
  border: 2px solid var(--border);
  border-radius: var(--radius);
  cursor: pointer;
}

.choice:has(:checked) { border-color: var(--primary); background: color-mix(in srgb, var(--primary) 10%, transparent); }
.choice small { display: block; color: var(--muted-foreground); font-weight: 400; }
