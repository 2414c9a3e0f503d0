.paces { display: grid; grid-template-columns: repeat(3, 1fr); gap: 6px }
.choice { padding: 8px 0 }
.choice:has(:checked) { box-shadow: inset 0 0 0 2.5px var(--primary-text) }
