article {
  display: flex;
  flex-wrap: wrap;
  align-items: center;
  gap: 12px;
  padding-top: 14px;
  border-top: 1px solid var(--border);
}
article > div { flex: 1 1 300px; min-width: 0 }
article > .portrait { flex-grow: 0 }

.portrait { display: flex; align-items: center; gap: 14px }
h3 { font-size: 1.2rem }
.wreath { display: flex; gap: 4px; margin-top: 4px; font-size: 1.2rem }
.wreath span { opacity: 0.25 }
.wreath .earned { color: var(--laurel); opacity: 1 }
.earned :global(svg) { fill: #8fb55566 }

.casks-left { display: flex; align-items: end; gap: 6px; margin-top: 8px }
.casks-left svg { min-width: 0; height: auto }
