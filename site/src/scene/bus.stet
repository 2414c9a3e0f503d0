import ../rules/visit { Visit }
import ./people { Head }
import ./staging

// Everyone has a seat of their own, two to a window, so the stragglers leave gaps.
pub view Bus(visit: Visit, time: Int) {
  offset = staging.bus_offset(visit, time) else return

  <g class="bus" transform="translate({offset.to_fixed(1)} 634)">
    <ellipse class="shadow" cy="10" rx="190" ry="6"/>
    <path class="cream" d="M -178 -30 v -30 q 0 -18 18 -18 h 300 q 24 0 32 24 l 8 24 Z"/>
    for window in 0..6 {
      <rect class="glass" x={-166 + window * 48} y="-68" width="43" height="31" rx="6"/>
    }
    <path class="glass" d="M 126 -68 h 16 q 14 0 20 16 l 5 15 h -41 Z"/>
    <path
      class="driver"
      d="M 133 -37 a 9 9 0 0 1 5 -9 a 7 7 0 0 1 -3 -9 q 6 -9 13 -2 h 5 l -4 3 a 7 7 0 0 1 -3 8 a 9 9 0 0 1 5 9 Z"
    />
    for tourist in 0..visit.group if staging.is_aboard(visit, tourist, time) {
      <g class="passenger" transform="translate({-155 + tourist / 2 * 48 + tourist % 2 * 21} -46)">
        <Head tourist={tourist}/>
      </g>
    }
    <path class="paint" d="M -178 -37 h 356 q 4 4 4 12 v 17 q 0 6 -6 6 h -348 q -6 0 -6 -6 Z"/>
    <path class="chrome" d="M -178 -33 h 358 M -182 -5 h 16 M 168 -5 h 18"/>
    <circle class="lamp" cx="177" cy="-20" r="5"/>
    <text y="-11">"CASTLE TOURS"</text>
    for x in [-118, 118] {
      <g transform="translate({x} -4) rotate({(offset * 2.0).to_fixed(0)})">
        <circle class="tire" r="15"/>
        <circle class="cream" r="7.5"/>
        <path class="spokes" d="M -4 0 h 8 M 0 -4 v 8"/>
      </g>
    }
  </g>
}
