.seal {
  padding: 0.1em 0.6em;
  border-radius: 1em;
  background: var(--seal);
  color: var(--on-seal);
  font-size: 0.9em;
  font-weight: 700;
  white-space: nowrap;
}
