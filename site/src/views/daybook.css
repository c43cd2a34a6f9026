.slider { grid-template-columns: 1fr auto; align-items: baseline; gap: 0 8px; font-weight: 700 }
.slider > span { grid-column: 1 }
.slider b { grid-column: 2; font-size: 1.35rem; line-height: 1.2 }
.slider input { grid-column: 1 / -1; width: 100%; margin: 0; --ring: var(--primary) }
select { width: 100%; font-size: 0.95rem }

.grapes { display: grid; grid-template-columns: repeat(3, 1fr); gap: 6px; margin: 4px 0 0; padding: 0; border: 0 }
.grapes legend { margin-bottom: 4px; padding: 0; font-weight: 700 }
.grapes em { font-weight: 400 }
.grapes label {
  position: relative;
  display: grid;
  grid-template-columns: 1fr;
  justify-items: center;
  gap: 0;
  width: auto;
  padding: 6px 2px;
  border: 1px solid var(--border);
  border-radius: var(--radius);
  line-height: 1.25;
}
.grapes label > * { grid-column: 1 }
.grapes label:has(:checked) { border-color: var(--primary); box-shadow: 0 0 0 1px var(--primary); background: #fffaee }
.grapes label:has(:focus-visible) { outline: 2px solid var(--ring); outline-offset: 2px }
.grapes input { position: absolute; inset: 0; grid-column: auto; width: 100%; height: 100%; margin: 0; opacity: 0; cursor: pointer }
.stars { color: #9a620c; font-size: 0.85rem }

.proceed { display: grid; grid-template-columns: 1fr 1fr; gap: 8px }
.proceed button { min-height: 44px; padding-inline: 6px; font-weight: 700 }
