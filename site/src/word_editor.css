.our-words { margin-top: 16px; padding-top: 12px; border-top: 1px solid var(--border); outline: none; }
h3 { margin: 0; }
p { margin: 4px 0 8px; font-size: 0.85rem; }

/* A phone zooms in on a box whose type is under 16 pixels. */
form { display: flex; flex-direction: row; gap: 8px; margin: 0; }
input { flex: 1; min-width: 0; min-height: 44px; font-size: max(16px, 1rem); }
form button { min-width: 64px; min-height: 44px; }
.news { min-height: 1lh; margin-block: 6px; scroll-margin-block: 8px; }

ul { display: flex; flex-wrap: wrap; gap: 6px; margin: 0; padding: 0; list-style: none; }

li {
  display: flex;
  align-items: center;
  margin: 0;
  padding-left: 12px;
  border-radius: var(--radius);
  background: color-mix(in srgb, var(--primary) 12%, transparent);
  font: 700 0.9rem / 1 var(--font-heading);
}

li button { width: 44px; height: 44px; }
.pending { margin: 10px 0 0; font-weight: 600; }
