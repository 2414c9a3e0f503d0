.replay { min-width: 0; padding: 10px 12px; border-radius: 14px; background: var(--paper) }
.controls { display: flex; flex-wrap: wrap; align-items: center; gap: 6px; margin-bottom: 6px }
.play { width: 6.5em }
input { flex: 1; width: auto; min-width: 90px; margin-inline: 6px }
.head-count { display: grid; margin: 0; min-width: 13.5em; line-height: 1.15; font-variant-numeric: tabular-nums }
.census { font-weight: 600 }
.walking { font-size: 0.75rem; color: var(--muted-foreground) }
