.cradle { fill: #3a2517; stroke: #1a100a; stroke-width: 2 }
.bung { fill: #e9dcc0 }
.hoop { fill: #25221f; stroke: #6d655b; stroke-width: 1.5 }
.staves { fill: var(--wood) }
.joints { fill: none; stroke: #0007; stroke-width: 14; stroke-dasharray: 0.7 9.3 }
.hollow { fill: #140c08; stroke: #0008; stroke-width: 3 }
.tap-line { stroke: #fff5; stroke-width: 1.2; stroke-dasharray: 3 5 }
.trace { stroke: var(--followed); stroke-width: 3 }

@media (prefers-reduced-motion: no-preference) {
  .trace { transition: transform 0.45s ease-in-out }
}
