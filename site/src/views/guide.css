blockquote {
  margin: 0;
  padding: 2px 14px;
  border-inline-start: 3px solid var(--candle);
  color: var(--foreground);
  font-style: italic;
  line-height: 1.35;
}
cite { color: var(--candle); font-style: normal; white-space: nowrap }

.rules {
  display: grid;
  grid-template-columns: repeat(auto-fit, minmax(280px, 1fr));
  gap: 14px 28px;
}
h3 { color: var(--candle); font-size: 1.1rem }
