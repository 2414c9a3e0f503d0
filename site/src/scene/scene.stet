import ../rules/visit { Visit }
import ./people { Figure, Guide }
import ./staging
import ../tour/week { Day }
import ./bus { Bus }
import ./countryside { Countryside }
import ./layout
import ./masonry { Roof, Stonework, Textures }

pub view Scene(day: Day, outing: Visit, time: Int, are_roofs_lifted: Bool) {
  live castle = outing.castle
  live width = layout.width(@castle)

  <svg
    class="scene {day.name}"
    viewBox="{-@width / 2.0} 0 {@width} {layout.height}"
    preserveAspectRatio="xMidYMax meet"
    role="img"
    aria-label={@castle.name}
  >
    <Textures/>
    <Countryside width={@width}/>
    <Stonework castle={@castle}/>
    <Guide/>
    for pose in staging.poses(outing, time, are_roofs_lifted) { <Figure pose={pose}/> }
    for tower in @castle.towers {
      <Roof castle={@castle} tower={tower} is_lifted={are_roofs_lifted}/>
    }
    <Bus outing={outing} time={time}/>
  </svg>
}
