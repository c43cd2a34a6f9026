.glass { fill: #cfe3d826; stroke: light-dark(#5c6b5e, #d6e4d899); stroke-width: 1.2 }
.wax { fill: var(--seal); stroke: #0005 }
