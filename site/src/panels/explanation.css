section, ul { display: grid; gap: 5px }
h3 { margin: 0; font: 700 1.15rem var(--font-heading) }
p { margin: 0; font-size: 0.88rem; color: var(--muted-foreground) }
ul { margin: 2px 0 0; padding: 0; list-style: none }
li { margin: 0 }

.listed-slip, .top-line {
  display: flex;
  align-items: center;
  gap: 8px;
  width: 100%;
  padding: 7px 10px;
  border-radius: 8px;
  text-align: start;
  white-space: normal;
  background: rgb(255 210 31 / 0.22);
}

:is(.listed-slip, .top-line):hover { background: rgb(255 210 31 / 0.38) }
:is(.listed-slip, .top-line)[aria-current="true"] { box-shadow: inset 0 0 0 2px var(--gold) }
:is(.listed-slip, .top-line) span { flex: 1; display: grid; line-height: 1.3 }
.listed-slip strong { font-size: 0.9rem }
.listed-slip small { color: inherit }
:is(.listed-slip, .top-line) :global(svg) { width: 24px; height: 24px; color: var(--gold) }

.top-line, .top-line-without-slip { font-size: 0.9rem; font-weight: 700; color: var(--foreground) }
