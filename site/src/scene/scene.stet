import ../rules/crossing { Crossing }
import ../rules/round { Round }
import ../rules/visit { Visit }
import ../tour/week { Day }
import ./bus { Bus }
import ./countryside { Countryside }
import ./layout
import ./masonry { Roof, Stonework, Textures }
import ./overlays { Confetti, Counts, LitTrail }
import ./people { Figure, Guide }
import ./staging

pub view Scene(day: Day, visit: Visit, round: Round, spotlit: Crossing?) {
  live castle = visit.castle
  live width = layout.width(@castle)
  live is_open = round.are_roofs_lifted()

  <svg
    class="scene {day.name}"
    viewBox="{-@width / 2.0} 0 {@width} {layout.height}"
    preserveAspectRatio="xMidYMax meet"
    role="img"
    aria-label={@castle.name}
  >
    <Textures/>
    <Countryside width={@width}/>
    <Stonework castle={@castle}/>
    if spotlit is some(crossing) {
      <LitTrail way={layout.trail(@castle, crossing.from, crossing.to)}/>
    }
    if round.phase is :reviewing(said) {
      <Counts visit={visit} time={round.time} said={said}/>
    }
    <Guide/>
    for pose in staging.poses(visit, round.time, @is_open) {
      <Figure pose={pose} is_spotlit={spotlit is some(crossing) and crossing.has(pose.tourist)}/>
    }
    for tower in @castle.towers {
      <Roof castle={@castle} tower={tower} is_lifted={@is_open}/>
    }
    <Bus visit={visit} time={round.time}/>
    if round.phase is :reviewing(said) and said.is_right(visit) { <Confetti width={@width}/> }
  </svg>
}
