.chart { display: flex; overflow-x: auto; font-size: 0.85rem; font-variant-numeric: tabular-nums }
span { display: flex; align-items: center; height: var(--lane) }
.ordinal { justify-content: center; height: 20px; font-size: 0.72rem; color: var(--muted-foreground) }

/* A column that takes the focus is scrolled clear of the names. A browser leaves one where it is if
   any of it shows, so this allows for a column's width too. */
.chart { scroll-padding-inline: calc(5.5em + 36px) 36px }
.names { position: sticky; left: 0; z-index: 1; padding-right: 8px; background: var(--paper) }
.names span { justify-content: start; gap: 4px }
.names span:not(.ordinal) { font-weight: 700; color: var(--place-text) }

.column {
  position: relative;
  flex: 1 0 36px;
  display: grid;
  grid-template-columns: 100%;
  gap: 0;
  padding: 0;
  border-radius: 5px;
  outline-offset: -2px;
}

.cell {
  padding-left: calc(50% + 1px);
  border-block: 1px solid transparent;
  color: var(--muted-foreground);
  background: color-mix(in srgb, var(--place) 14%, transparent) padding-box;
}

.cell.changed { font-weight: 800; font-size: 1rem; color: var(--foreground) }
.arrow { position: absolute; bottom: 0; left: calc(50% - 17px); color: var(--foreground) }
.shaft { stroke: currentColor; stroke-linecap: round }
.head { fill: currentColor }

.column:hover { background: var(--tile) }
.column.under-way { background: rgb(255 210 31 / 0.35) }
.column[aria-current="true"] { box-shadow: inset 0 0 0 2px var(--gold) }
.to-come .cell, .to-come .arrow { opacity: 0.45 }
.has-listed-slip .ordinal { border-radius: 5px 5px 0 0; font-weight: 800; color: #3a2b33; background: #ffd21f }
.has-listed-slip .ordinal::after { content: "?" }

.check { flex: none; margin-inline: 2px; padding-inline: 4px; border-inline: 2px dashed var(--primary-text) }
.check span { justify-content: center }
.check .ordinal { font-weight: 700; color: var(--primary-text) }
.caption { font-size: 0.72rem; color: var(--muted-foreground) }
.given b { line-height: 1.2 }
