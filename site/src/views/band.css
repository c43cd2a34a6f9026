/* The outline keeps the last few milliliters of a harvest in sight. */
.followed { fill: var(--followed); stroke: var(--followed); stroke-width: 1; vector-effect: non-scaling-stroke }

@media (prefers-reduced-motion: no-preference) {
  .layer { transition: transform 0.45s ease-in-out, fill 0.45s }
}
