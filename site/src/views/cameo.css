svg { flex: none; width: 76px; height: auto }
