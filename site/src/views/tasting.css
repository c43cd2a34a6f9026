.notes {
  display: grid;
  grid-template-columns: 120px minmax(0, 1fr) minmax(0, 1.25fr);
  gap: 14px 26px;
}
.held-up { width: 100%; height: auto; filter: drop-shadow(0 6px 8px #0005) }

.marks, .mixture { display: grid; gap: 6px; align-content: start; line-height: 1.25 }
.verdict { display: flex; align-items: center; gap: 10px }
.verdict b { font-size: 2.2rem; line-height: 1 }
.mark { display: grid; grid-template-columns: 1fr auto; gap: 2px }
.mark small { grid-column: 1 / -1; color: var(--muted-foreground); font-size: 0.875rem }
.track {
  grid-column: 1 / -1;
  height: 5px;
  border-radius: 3px;
  background: var(--border);
  overflow: hidden;
}
.track span { display: block; height: 100%; background: var(--candle) }

.mixture svg { width: 100%; height: 210px; border-bottom: 1px solid var(--muted-foreground) }
.span {
  display: flex;
  justify-content: space-between;
  margin-top: -4px;
  color: var(--muted-foreground);
  font-size: 0.8rem;
}
ul {
  grid-column: 1 / -1;
  display: grid;
  grid-template-columns: repeat(auto-fill, minmax(134px, 1fr));
  gap: 1px 6px;
  margin: 0;
  padding: 0;
  font-size: 0.82rem;
  list-style: none;
}
li { margin: 0; white-space: nowrap }
li small { font-size: inherit }

@media (max-width: 700px) {
  .notes { grid-template-columns: 84px minmax(0, 1fr); column-gap: 14px }
  .mixture { grid-column: 1 / -1 }
  .mixture svg { height: 90px }
}
