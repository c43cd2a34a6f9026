.glass { fill: #cfe3d826; stroke: #d6e4d899; stroke-width: 1.2 }
.wax { fill: var(--seal); stroke: #0005 }
