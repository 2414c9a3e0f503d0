// What's drawn over the castle once its roofs are off.
import ../rules/answer { Answer }
import ../rules/census { take_census }
import ../rules/visit { Visit }
import ./layout
import ./trail { Trail }

// Each tower's count as it stands. When everyone has stopped, a wrong count shows what was said.
pub view Counts(visit: Visit, time: Int, said: Answer) {
  live census = take_census(visit, time)
  live is_over = time >= visit.finishes

  for tower in visit.castle.towers {
    <g class="place-{tower.name}" transform="translate({layout.room(visit.castle, tower).pair()})">
      <path class="shield" d="M -19 19 h 38 v 20 q 0 14 -19 21 q -19 -7 -19 -21 Z"/>
      <text class="count" y="48">"{@census.at(tower)}"</text>
      if @is_over and said.at(tower) != @census.at(tower) {
        <rect class="tag" x="-58" y="64" width="116" height="27" rx="13"/>
        <text class="said" y="84">"you said {said.at(tower)}"</text>
      }
    </g>
  }
}

// Lights up a crossing's bridge or path, with arrows to show which way it goes.
pub view LitTrail(way: Trail) {
  <path class="lit" d={way.svg_path()}/>
  for i, share in [0.3, 0.5, 0.7] key i {
    ahead = way.at(share + 0.01) - way.at(share)
    degrees = ahead.y.atan2(ahead.x).to_degrees()
    <path
      class="chevron"
      d="M -3 -5 l 6 5 l -6 5"
      transform="translate({way.at(share).pair()}) rotate({degrees.to_fixed(0)})"
    />
  }
}

pub view Confetti(width: F64) {
  for piece in 0..60 {
    // Multiplying by primes scatters the pieces well enough.
    x = (F64(piece * 37 % 61) / 60.0 - 0.5) * width
    <g transform="translate({x.to_fixed(0)} {piece * 53 % 240 - 120})">
      <rect
        class="confetti shade-{piece % 4}"
        width="11"
        height="7"
        style.animation-delay="{piece * 29 % 900}ms"
      />
    </g>
  }
}
