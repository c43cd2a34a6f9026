.slider { grid-template-columns: 1fr auto; align-items: baseline; gap: 0 8px; font-weight: 700 }
.slider > span { grid-column: 1 }
.slider b { grid-column: 2; font-size: 1.35rem; line-height: 1.2 }
input { grid-column: 1 / -1; width: 100%; margin: 0; touch-action: pan-y; --ring: var(--primary) }

.compact { font-size: 0.95rem; font-weight: 400 }
.compact b { font-size: 1rem }
