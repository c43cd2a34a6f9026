ul { display: grid; gap: 5px; margin: 0; padding: 0; list-style: none }
li {
  display: grid;
  grid-template-columns: 7em 1fr auto;
  justify-items: start;
  align-items: baseline;
  margin: 0;
  font-size: 0.95rem;
}
.from { color: var(--muted-foreground) }
