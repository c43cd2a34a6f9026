select { width: auto }
.remainder { color: var(--followed); font-size: 0.9rem }
