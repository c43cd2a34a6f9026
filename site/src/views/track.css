input { grid-column: 1 / -1; width: 100%; margin: 0; touch-action: pan-y; --ring: var(--primary) }
