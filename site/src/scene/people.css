.shadow { fill: rgb(30 30 40 / 0.2) }
.outlined, .backpack { stroke: #33262e; stroke-width: 1.2; stroke-linejoin: round }
.legs { stroke: #33304a; stroke-width: 4.5; stroke-linecap: round }
.arm { stroke: rgb(40 20 40 / 0.3); stroke-width: 4; stroke-linecap: round }
.eyes { stroke: #241a1c; stroke-width: 1.9; stroke-linecap: round }
.backpack { fill: #a5713f }
.halo { fill: rgb(255 244 170 / 0.8) }
.marker { fill: #ffd21f }
.camera { fill: #33262e }

.uniform { fill: #1f6f78 }
.clipboard, .stripe { fill: #fffaf0 }
.canopy { fill: #e8452f }
.handle { stroke: #33262e; stroke-width: 2; stroke-linecap: round }

@media (prefers-reduced-motion: no-preference) {
  .umbrella { transform-origin: 11px -24px; animation: sway 2.4s ease-in-out infinite alternate }
}

@keyframes sway { from { transform: rotate(-7deg) } to { transform: rotate(3deg) } }
