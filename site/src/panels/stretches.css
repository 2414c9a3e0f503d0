section { display: grid; gap: 5px; padding-top: 8px; border-top: 1px solid var(--border) }
h3 { margin: 0; font: 700 1.15rem var(--font-heading) }
h3 small { font: 400 0.8rem var(--font-sans); color: var(--muted-foreground) }

table { width: 100%; margin: 0; table-layout: fixed; border-radius: 8px; background: var(--tile) }
th, td { height: auto; padding: 2px 0; border: 0; text-align: center }
th { font-size: 0.8rem; color: var(--muted-foreground) }
th:first-child { width: 6.5em; padding-left: 10px; text-align: start }
th[class*="place-"] { font-weight: 700; color: var(--place-text) }
td { font-weight: 600 }

.finding { margin: 0; font-size: 0.88rem; color: var(--muted-foreground) }
.finding strong { color: var(--foreground) }
.finding .right { display: flex; align-items: center; gap: 3px; color: var(--right) }
