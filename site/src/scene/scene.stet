import ../tour/week { Day }
import ./countryside { Countryside }
import ./layout
import ./masonry { Roof, Stonework, Textures }

pub view Scene(day: Day, are_roofs_lifted: Bool) {
  live castle = day.castle()
  live width = layout.width(@castle)

  <svg
    class="scene {day.name}"
    viewBox="{-@width / 2.0} 0 {@width} {layout.height}"
    preserveAspectRatio="xMidYMax meet"
    role="img"
    aria-label={@castle.name}
  >
    <Textures/>
    <Countryside width={@width}/>
    <Stonework castle={@castle}/>
    for tower in @castle.towers {
      <Roof castle={@castle} tower={tower} is_lifted={are_roofs_lifted}/>
    }
  </svg>
}
