header button { margin-inline-start: auto }

.contents { display: flex; flex-wrap: wrap; align-items: start; gap: 10px 18px }
.bays { display: flex; flex-wrap: wrap; gap: 6px }
.bay { width: 176px; height: auto }
.frame { fill: #140c08; stroke: #8a6238; stroke-width: 6 }
.place { fill: none; stroke: #50351f; stroke-width: 2 }

.racked { cursor: pointer }
.glass { fill: #4d1420; stroke: #d6e4d899 }
.wax { fill: var(--seal); stroke: #0005 }
/* Every other lot is lighter, so that neighbors can be told apart. */
.odd .glass { fill: #8a4519 }

.lots {
  flex: 1 1 280px;
  display: grid;
  grid-template-columns: repeat(auto-fill, minmax(144px, 1fr));
  gap: 6px;
}
.lots p { grid-column: 1 / -1 }
.lot { display: flex; align-items: center; justify-content: start; gap: 8px; padding: 2px }
.lot :global(svg) { flex: none; width: 20px; height: 49px }
.lot span { display: grid; line-height: 1.25; text-align: start; white-space: nowrap }
.lot small { color: var(--muted-foreground); font-size: 0.85rem }

@media (max-width: 640px) {
  .bays { flex: 1 1 100%; display: grid; grid-template-columns: 1fr 1fr }
  .bay { width: 100% }
}
