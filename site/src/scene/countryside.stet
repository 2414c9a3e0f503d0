// The backdrop. It's much wider and taller than the castle, so that it fills a window of any shape.
import ./layout { ground }

pub view Countryside(width: F64) {
  live edge = width / 2.0

  <linearGradient id="sky" x2="0" y2={ground} gradientUnits="userSpaceOnUse">
    <stop offset="0" class="zenith"/>
    <stop offset="1" class="horizon"/>
  </linearGradient>
  <rect x="-2000" y="-1500" width="4000" height="2000" fill="url(#sky)"/>
  <g class="sunshine" transform="translate({@edge * 0.55} 60)">
    <circle r="52" opacity="0.25"/>
    <circle r="32"/>
  </g>
  for i, (x, y) in [(-760, 150), (-400, 40), (-60, 105), (330, -40), (520, 170), (-200, -130)]
      key i {
    <g transform="translate({x} {y})">
      <path
        class="cloud"
        d="M 0 0 a 20 20 0 0 1 8 -38 a 32 32 0 0 1 60 -10 a 24 24 0 0 1 38 14 a 17 17 0 0 1 4 34 Z"
      />
    </g>
  }
  <path
    class="far-hills"
    d="M -2000 360 Q -1500 250 -1100 340 T -420 330 T 160 340 T 820 320 T 2000 340 V 500 H -2000 Z"
  />
  <path
    class="near-hills"
    d="M -2000 380 Q -1200 420 -800 376 T -100 390 T 620 372 T 2000 380 V 500 H -2000 Z"
  />
  <rect class="grass" x="-2000" y={ground - 8.0} width="4000" height="400"/>
  <pattern id="daisies" width="190" height="74" patternUnits="userSpaceOnUse">
    <path
      class="tufts"
      d="M 24 30 l -3 -7 m 3 7 l 1 -9 m -1 9 l 5 -6 M 128 62 l -3 -7 m 3 7 l 1 -9 m -1 9 l 5 -6"
    />
    <path class="petals" d="M 80 16 h 0 M 88 21 h 0 M 166 36 h 0 M 52 60 h 0"/>
  </pattern>
  <rect x="-2000" y={ground + 14.0} width="4000" height="140" fill="url(#daisies)"/>
  for i, beyond in [20.0, 105.0, 250.0, 330.0] key i {
    <Tree x={-@edge - beyond} size={1.0 - F64(i % 2) * 0.3}/>
    <Tree x={@edge + beyond * 1.2} size={0.75 + F64(i % 2) * 0.35}/>
  }
  <rect class="road" x="-2000" y="596" width="4000" height="200"/>
  <path class="curb" d="M -2000 596 H 2000"/>
  <path class="center-line" d="M -2000 628 H 2000"/>
}

view Tree(x: F64, size: F64) {
  <g transform="translate({x} {ground + 16.0}) scale({size})">
    <path class="trunk" d="M 0 0 V -60"/>
    <circle class="leaves" cx="-24" cy="-62" r="28"/>
    <circle class="leaves" cx="24" cy="-64" r="30"/>
    <circle class="leaves" cy="-94" r="34"/>
    <circle class="sunlit" cx="-10" cy="-98" r="18"/>
  </g>
}
