.followed { fill: var(--followed) }

@media (prefers-reduced-motion: no-preference) {
  .layer { transition: transform 0.45s ease-in-out, fill 0.45s }
}
