// The tourists and their guide. Each is drawn facing right, with their feet at the origin.
import ./layout
import ./staging { Pose }

type Headgear = hair | cap | sun_hat | bun | bobble_hat
data Look { coat: Literal, skin: Literal, top: Literal, headgear: Headgear }

const looks: List<Look> = [
  Look { coat: "#e8452f", skin: "#f6cfa8", top: "#f3d57a", headgear: :sun_hat },
  Look { coat: "#1f6fd0", skin: "#8d5a3b", top: "#241a1c", headgear: :hair },
  Look { coat: "#ffd21f", skin: "#e3aa7d", top: "#1f4fa0", headgear: :cap },
  Look { coat: "#9b3fb5", skin: "#f8d9bd", top: "#d9d9e0", headgear: :bun },
  Look { coat: "#00a6a6", skin: "#b97a50", top: "#e8452f", headgear: :bobble_hat },
  Look { coat: "#ff8a1e", skin: "#f6cfa8", top: "#6b3a1e", headgear: :hair },
  Look { coat: "#f8f8f4", skin: "#6f452e", top: "#d62f5a", headgear: :cap },
  Look { coat: "#ff6fae", skin: "#d99c6e", top: "#241a1c", headgear: :bun },
  Look { coat: "#28356e", skin: "#f8d9bd", top: "#d9692b", headgear: :hair },
  Look { coat: "#b9e23a", skin: "#8d5a3b", top: "#fffaf0", headgear: :sun_hat },
  Look { coat: "#8a1f3d", skin: "#e3aa7d", top: "#ffd21f", headgear: :bobble_hat },
  Look { coat: "#6fd0ff", skin: "#f6cfa8", top: "#2e7d4f", headgear: :cap },
]

pub view Figure(pose: Pose, is_spotlit: Bool) {
  live look = looks[pose.tourist]
  live swing = (pose.stride * 7.0).round_to(1)
  live bounce = ((pose.stride.abs() - 1.0) * 1.5).round_to(1)

  <g
    class="tourist"
    id="tourist-{pose.tourist}"
    transform="translate({pose.feet.pair()}) scale({if pose.faces_left { -1 } else { 1 }} 1)"
    opacity={pose.opacity}
  >
    if is_spotlit {
      <ellipse class="halo" cy="-23" rx="19" ry="30"/>
      <path class="outlined marker" d="M 0 -53 l -8 -13 h 16 Z"/>
    }
    <ellipse class="shadow" rx="10" ry="3"/>
    <path class="legs" d="M -3 -14 L {-3.0 + @swing} -1 M 3 -14 L {3.0 - @swing} -1"/>
    <g transform="translate(0 {@bounce})">
      if pose.tourist % 3 == 1 {
        <rect class="backpack" x="-13" y="-27" width="8" height="14" rx="3"/>
      }
      <path class="outlined" fill={@look.coat} d="M -9 -10 v -11 a 9 9 0 0 1 18 0 v 11 Z"/>
      <path class="arm" d="M -1 -24 l {-@swing * 0.7} 9"/>
      if pose.tourist % 3 == 0 {
        <rect class="camera" x="4" y="-23" width="8" height="6" rx="1.5"/>
      }
      <g transform="translate(0 -36)"><Head tourist={pose.tourist}/></g>
    </g>
  </g>
}

// A head is drawn about its own middle.
pub view Head(tourist: Int) {
  live look = looks[tourist]

  <circle class="outlined" r="7.5" fill={@look.skin}/>
  <path class="eyes" d="M 0.8 1 h 0 M 4.8 1 h 0"/>
  <path class="outlined" fill={@look.top} d={outline(@look.headgear)}/>
}

table outline(headgear: Headgear) -> Str {
  :hair       => "M -7 4 A 8 8 0 1 1 7.5 -3 Q 0 -1 -3 -3 Q -3 3 -7 4 Z"
  :cap        => "M -7.5 -2 a 7.5 7.5 0 0 1 15 -1.5 l 5 0.5 v 1.5 Z"
  :sun_hat    => "M -12 -2 q 0 -2 5.5 -3 a 6.5 6 0 0 1 13 0 q 5.5 1 5.5 3 Z"
  :bun        => "M -7 4 Q -9 -2 -7 -4 a 4 4 0 1 1 4 -4 Q 5 -9 7.5 -3 Q 0 -1 -3 -3 Q -3 3 -7 4 Z"
  :bobble_hat => "M -8 -2 q 0 -7 6 -8 a 3 3 0 1 1 4 0 q 6 1 6 8 Z"
}

// The guide stands in the middle of the crowd, and isn't one of the group.
pub view Guide() {
  <g transform="translate(0 {layout.crowd_y + 2.0})">
    <ellipse class="shadow" rx="12" ry="3.5"/>
    <path class="legs" d="M -3 -16 V -1 M 4 -16 V -1"/>
    <path class="outlined uniform" d="M -10 -13 l 1 -14 a 9 9 0 0 1 18 0 l 1 14 Z"/>
    <rect
      class="outlined clipboard"
      x="-12"
      y="-28"
      width="10"
      height="13"
      rx="1"
      transform="rotate(-8)"
    />
    <circle class="outlined" cy="-42" r="7.5" fill="#d99c6e"/>
    <path class="eyes" d="M -2.5 -41 h 0 M 2.5 -41 h 0"/>
    <path class="outlined uniform" d="M -10 -44 h 20 l -3 -2 a 7 6 0 0 0 -14 0 Z"/>
    <g class="umbrella">
      <path class="handle" d="M 11 -24 V -80"/>
      <path
        class="outlined canopy"
        d="M -13 -62 a 24 17 0 0 1 48 0 q -8 -4 -16 0 q -8 -4 -16 0 q -8 -4 -16 0 Z"
      />
      <path class="stripe" d="M 3 -62 q 0 -13 8 -17 q 8 4 8 17 q -8 -4 -16 0 Z"/>
    </g>
  </g>
}
