h2 { font: 700 1.6rem var(--font-heading); outline: none }
