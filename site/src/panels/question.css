form { display: flex; flex-direction: column; gap: 8px }
fieldset { display: grid; grid-template-columns: repeat(10, 1fr); gap: 3px }

legend {
  display: flex;
  align-items: center;
  gap: 6px;
  margin-bottom: 0;
  font-weight: 700;
  color: var(--place-text);
}

.next legend::after { content: "◂"; color: var(--foreground) }
.choice { height: 40px }
.choice:has(:checked) { background: var(--place-ink); color: white; box-shadow: 0 0 0 2px var(--place) }
.reading { margin: 0; min-height: 1.5em }
.main-action { width: 100% }
