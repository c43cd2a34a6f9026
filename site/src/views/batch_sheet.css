.fates { columns: 14em; padding: 0; list-style: disc inside }
li { margin: 0 }
