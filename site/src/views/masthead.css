.masthead {
  display: flex;
  flex-wrap: wrap;
  align-items: center;
  gap: 8px 40px;
  margin-bottom: 12px;
}
h1 { font-size: 1.9rem; font-weight: 400; color: var(--candle); white-space: nowrap }
h1 small { font-size: 0.65em; font-style: italic; color: inherit }
dl { display: flex; gap: 30px; margin: 0 }
dt { font-size: 0.8rem; color: var(--muted-foreground); white-space: nowrap }
dd { margin: 0; font-size: 1.45rem; line-height: 1.1; white-space: nowrap }
.year { font-weight: 700 }
.tools { display: flex; margin-inline-start: auto }

@media (max-width: 640px) {
  dl { width: 100%; justify-content: space-between; gap: 8px }
  dt { font-size: 0.72rem }
  dd { font-size: 1.2rem }
  .tools { flex-wrap: wrap; justify-content: space-between; width: 100% }
  .tools > :global(button) { padding-inline: 4px }
}
