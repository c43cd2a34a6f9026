select { width: 100%; font-size: 0.95rem }

legend { margin-bottom: 4px; padding: 0; font-weight: 700 }
.grapes em { font-weight: 400 }
.stars { color: #9a620c; font-size: 0.85rem }

.from-rack { min-width: 0; margin: 0; padding: 0; border: 0 }
.every-lot { display: grid; grid-template-columns: 1fr 1fr; gap: 8px; margin-bottom: 6px }
/* The fifth lot is cut through, to show that the list scrolls. */
.lots { display: grid; gap: 2px; max-height: 13rem; padding-inline: 2px; overflow-y: auto }

.proceed { display: grid; grid-template-columns: 1fr 1fr; gap: 8px }
.proceed button { min-height: 44px; padding-inline: 6px; font-weight: 700 }
