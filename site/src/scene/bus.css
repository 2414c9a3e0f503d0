.shadow { fill: rgb(20 20 30 / 0.3) }
.cream { fill: #fff4dc }
.glass { fill: #bfe3ee; stroke: #1b565e; stroke-width: 1.5 }
.driver { fill: #4a7783 }
.paint { fill: #d9432f }
.chrome { stroke: #fff4dc; stroke-width: 3; stroke-linecap: round }
.lamp { fill: #ffe27a }
.tire { fill: #2b2733 }
.spokes { stroke: #8b8796; stroke-width: 2; stroke-linecap: round }
text { fill: #fff4dc; font: 700 16px var(--font-heading); letter-spacing: 3px; text-anchor: middle }
