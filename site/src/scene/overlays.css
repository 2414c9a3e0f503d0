text { text-anchor: middle; fill: white }
.shield { fill: var(--place-ink); stroke: #fffaf0; stroke-width: 3; stroke-linejoin: round }
.count { font: 700 29px var(--font-sans) }
.tag { fill: #3a2b33; stroke: #fffaf0; stroke-width: 2 }
.said { font: 600 19px var(--font-sans) }

.lit, .chevron { fill: none; stroke-linecap: round; stroke-linejoin: round }
.lit { stroke: #ffd21f; stroke-width: 16 }
.chevron { stroke: #3a2b33; stroke-width: 3 }

.confetti { opacity: 0; transform-box: fill-box; transform-origin: center }
.shade-0 { fill: #e0556b }
.shade-1 { fill: #ffd21f }
.shade-2 { fill: #fffaf0 }
.shade-3 { fill: #6a79dd }

@media (prefers-reduced-motion: no-preference) {
  .confetti { animation: flutter-down 2.8s ease-in }
}

@keyframes flutter-down {
  10%, 80% { opacity: 1 }
  to { transform: translate(30px, 480px) rotate(900deg) }
}
