select { width: auto; max-width: 11.5em }
.remainder { color: var(--followed); font-size: 0.9rem }
