.hopes {
  display: grid;
  grid-template-columns: repeat(5, 1fr);
  gap: 8px;
  margin: 0;
  padding: 0;
  list-style: none;
  outline: 0;
}
.hope {
  margin: 0;
  padding: 7px 10px 8px;
  border: 1px solid var(--border);
  border-radius: 10px;
  background: var(--card);
  font-size: 0.875rem;
  line-height: 1.25;
}
.hope p { min-height: 2.5em; color: var(--muted-foreground) }
.hope button { width: 100%; margin-top: 4px }
.hope button:has(+ .offered) { height: auto; padding-inline: 4px; white-space: normal }
.offered { display: block; margin-top: 4px; font-size: 0.8rem }
.when {
  display: flex;
  flex-wrap: wrap;
  justify-content: space-between;
  color: var(--muted-foreground);
  font-size: 0.8rem;
}
.when b { display: flex; align-items: center; gap: 3px; color: var(--mark) }

.open {
  --mark: var(--candle);
  border-color: var(--candle);
  background: #382413;
  box-shadow: 0 0 14px #f0c67430;
}
.open p { color: var(--foreground) }
.met { --mark: var(--laurel); border-color: #b3d47c55; background: #1f2113 }
.missed { background: none; border-style: dashed }
.missed strong { color: var(--muted-foreground); text-decoration: line-through }
.success { color: var(--laurel) }

@media (max-width: 640px) {
  .hopes { grid-template-columns: 1fr 1fr }
  .hope p { min-height: 0 }
  .hope:last-child { grid-column: 1 / -1 }
}
