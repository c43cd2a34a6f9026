/* In a wide window, the plan's scrolling counts on the market being no taller than style.css's
   --market-height. If it grows, raise that too, or the plan will stick in the wrong place. */
ul { display: grid; gap: 5px; margin: 0; padding: 0; list-style: none }
li {
  display: grid;
  grid-template-columns: 7em 1fr auto;
  justify-items: start;
  align-items: baseline;
  margin: 0;
  font-size: 0.95rem;
}
.from { color: var(--muted-foreground) }
