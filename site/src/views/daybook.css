.slider { grid-template-columns: 1fr auto; align-items: baseline; gap: 0 8px; font-weight: 700 }
.slider > span { grid-column: 1 }
.slider b { grid-column: 2; font-size: 1.35rem; line-height: 1.2 }
.slider input { grid-column: 1 / -1; width: 100%; margin: 0; --ring: var(--primary) }
select { width: 100%; font-size: 0.95rem }

.grapes legend { margin-bottom: 4px; padding: 0; font-weight: 700 }
.grapes em { font-weight: 400 }
.stars { color: #9a620c; font-size: 0.85rem }

.proceed { display: grid; grid-template-columns: 1fr 1fr; gap: 8px }
.proceed button { min-height: 44px; padding-inline: 6px; font-weight: 700 }
