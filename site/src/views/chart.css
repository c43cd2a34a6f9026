svg { display: block; width: 100%; height: auto; overflow: visible }
text { fill: var(--muted-foreground); font-size: 13px }
.score-tick { text-anchor: end }
.year-tick { text-anchor: middle }

.band rect { fill: var(--seal); opacity: 0.2 }
.band text { fill: color-mix(in oklab, var(--seal) 45%, var(--foreground)) }
.aim path { fill: var(--laurel) }

.line {
  fill: none;
  stroke: var(--ink);
  stroke-width: 2.5;
  stroke-linejoin: round;
  stroke-linecap: round;
}
.past { --ink: var(--foreground) }
.planned { --ink: light-dark(#7d2230, #ffc24d) }
.once { --ink: #ff9873; --dashes: dashed; stroke-dasharray: 6 6; stroke-width: 2 }
.usual {
  --ink: var(--muted-foreground);
  --dashes: dotted;
  stroke-dasharray: 0.5 5;
  stroke-width: 2;
}

.legend {
  display: flex;
  flex-wrap: wrap;
  gap: 0 20px;
  margin: 0;
  padding: 0;
  font-size: 0.85rem;
  list-style: none;
}
.legend li {
  display: flex;
  align-items: center;
  gap: 6px;
  margin: 0;
  color: var(--muted-foreground);
}
.legend li::before { content: ""; width: 22px; border-top: 2.5px var(--dashes, solid) var(--ink) }
.legend .goal::before {
  width: 8px;
  height: 8px;
  border: 0;
  background: var(--laurel);
  rotate: 45deg;
}
