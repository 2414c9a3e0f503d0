.zenith { stop-color: var(--zenith) }
.horizon { stop-color: var(--horizon) }
.sunshine { fill: var(--sunshine) }
.cloud { fill: var(--cloud) }
.far-hills { fill: color-mix(in srgb, var(--grass) 40%, var(--zenith)); opacity: 0.55 }
.near-hills { fill: color-mix(in srgb, var(--grass) 68%, var(--horizon)) }
.grass { fill: var(--grass) }
.tufts { fill: none; stroke: var(--leaves); stroke-width: 1.6; stroke-linecap: round; opacity: 0.5 }
.petals { stroke: #fffbe8; stroke-width: 4; stroke-linecap: round; opacity: 0.7 }
.trunk { stroke: #6f4b33; stroke-width: 11; stroke-linecap: round }
.leaves { fill: var(--leaves) }
.sunlit { fill: rgb(255 255 200 / 0.14) }
.road { fill: #6b6878 }
.curb { stroke: var(--gravel); stroke-width: 6 }
.center-line { stroke: #f3ecd9; stroke-width: 3; stroke-dasharray: 34 30; opacity: 0.6 }

@media (prefers-reduced-motion: no-preference) {
  .cloud { animation: drift 70s ease-in-out infinite alternate }
}

@keyframes drift { to { transform: translateX(150px) } }
