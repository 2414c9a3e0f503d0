.paces { display: grid; grid-template-columns: repeat(3, 1fr); gap: 6px }
.choice { padding: 8px 0 }
.choice:has(:checked) { box-shadow: inset 0 0 0 2.5px var(--primary-text) }

.roll-call { width: 100%; max-width: 420px }
.steps { padding-left: 1.4em }
.steps li { margin: 0 0 4px }
.steps li::marker { font-weight: 700; color: var(--primary-text) }

/* Where there's little room, the button that starts the game matters most. A field that takes
   the focus is scrolled clear of it. */
.actions { position: sticky }
input { scroll-margin-bottom: var(--clear-of-actions) }
