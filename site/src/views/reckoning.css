.reckoning {
  display: grid;
  grid-template-columns: 1fr;
  gap: 2px;
  margin: 0;
  padding-top: 10px;
  border-top: 1px solid var(--border);
}
.reckoning div { display: flex; justify-content: space-between; gap: 12px }
dt { color: inherit; font: inherit }
dd { margin: 0; font-variant-numeric: lining-nums tabular-nums }
.total { margin-top: 4px; padding-top: 4px; border-top: 3px double var(--border); font-weight: 700 }
.alert { font-size: 0.95rem }
