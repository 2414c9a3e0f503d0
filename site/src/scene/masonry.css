.gravel { fill: none; stroke: var(--gravel); stroke-width: 26; stroke-linecap: round; stroke-linejoin: round }
.forecourt { fill: var(--gravel) }
.shadow { fill: rgb(20 50 30 / 0.18) }
.stone { fill: var(--stone) }
.blocks { stroke: rgb(60 40 40 / 0.13); stroke-width: 7; stroke-linecap: round }
.curtain { fill: var(--far-stone) }
.battlements { stroke: var(--far-stone); stroke-width: 12; stroke-dasharray: 17 12 }
.hedge { stroke: var(--leaves); stroke-width: 20; stroke-linecap: round; stroke-dasharray: 0 13 0 15 0 12 0 46 }
.ivy { fill: none; stroke: var(--leaves); stroke-width: 13; stroke-linecap: round; stroke-dasharray: 0 9 }
.doorway { fill: var(--doorway); stroke: var(--place); stroke-width: 5; stroke-linejoin: round }
.window { fill: var(--doorway) }

.bridge path { fill: none; stroke-linejoin: round }
.bridge .arch { fill: color-mix(in srgb, var(--stone) 88%, #5d4a58); stroke: rgb(70 50 60 / 0.35); stroke-width: 2 }
.balusters { stroke: #8a6244; stroke-width: 18; stroke-dasharray: 2.5 13 }
.handrail { stroke: #8a6244; stroke-width: 3 }
.deck { stroke: #6f4b33; stroke-width: 7 }

.boards { fill: #e2b878; stroke: #8a6244; stroke-width: 4 }
.stairwell { fill: #6f4b33 }

.roof { transition: transform 0.9s cubic-bezier(0.3, 1.35, 0.5, 1) }
.roof.lifted { transform: translateY(-84px) scale(0.8) rotate(var(--tilt)) }
.plaster { fill: #fbf1dc }
.timbers { fill: none; stroke: #7a5238; stroke-width: 4; stroke-linecap: round }
.name { fill: #43302a; font: 700 27px var(--font-heading); text-anchor: middle }
.tiles, .flag { fill: var(--place) }
.tile-rows { fill: none; stroke: rgb(30 10 40 / 0.16); stroke-width: 2.5 }
.pole { stroke: #43302a; stroke-width: 2.5; stroke-linecap: round }
.roundel { fill: #fffaf0 }
.sign { color: var(--place-ink) }

@media (prefers-reduced-motion: no-preference) {
  .flag { transform-box: fill-box; animation: flutter 1.3s ease-in-out infinite alternate }
}

@keyframes flutter { to { transform: scaleX(0.82) skewY(7deg) } }
