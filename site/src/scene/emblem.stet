import icons { Icon }
import ../rules/place { Place }

// Each place has a sign as well as a color, for players who can't tell the colors apart.
pub view Emblem(place: Place, ...svg) {
  live drawing = match place {
    :lawn => icons.umbrella
    :rose => icons.flower
    :sun => icons.sun
    :fern => icons.leaf
    :moon => icons.moon
  }

  <Icon name={@drawing} .../>
}
