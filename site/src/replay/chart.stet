// The whole visit at a glance. Each place has a lane, and each crossing is an arrow between two
// lanes, beside the counts that it leaves. A radio check has a column of what was said.
import ../game
import ../rules/crossing { Crossing, tally }
import ../rules/place { Place }
import ../rules/stretch { Stretch }
import ../scene/emblem { Emblem }
import ../words

const lane_height = 22

live lanes: List<Place> = [Place.lawn] + game.visit.castle.towers

pub view Chart() {
  <div class="chart" style.--lane="{lane_height}px">
    <div class="names" aria-hidden="true">
      <span class="ordinal">"Crossing"</span>
      for place in @lanes {
        <span class="place-{place.name}"><Emblem place={place}/>{place.title}</span>
      }
    </div>
    for index, crossing in game.visit.crossings key index {
      <Column index={index} crossing={crossing}/>
      if game.schedule.checks.find_where(check => check.after == index + 1) is some(check) {
        <CheckColumn number={check + 1} stretch={game.explanation.stretches[check]}/>
      }
    }
  </div>
}

view Column(index: Int, crossing: Crossing) {
  live so_far: List<Crossing> = game.visit.crossings[..index + 1]
  live counts = @lanes.map(place => (place, tally(game.visit.group, @so_far, place)))
  live spoken_counts = @counts.map(((place, count)) => "{place.title} {count}").join(", ")

  <button
    class="plain column"
    class.under-way={crossing.is_under_way(game.round.time)}
    class.has-listed-slip={game.explanation.listed.any(slip => slip.index == index)}
    class.to-come={game.round.time < crossing.starts}
    id="crossing-{index + 1}"
    aria-label="Crossing {index + 1}: {words.describe(crossing)}, leaving {@spoken_counts}"
    aria-current={game.spotlit == index}
    on.click={game.show(index)}
  >
    <span class="ordinal">"{index + 1}"</span>
    for (place, count) in @counts key place {
      <span class="cell place-{place.name}" class.changed={crossing.change(place) != 0}>
        "{count}"
      </span>
    }
    <Arrow from={crossing.from} to={crossing.to} heads={crossing.party.size}/>
  </button>
}

view CheckColumn(number: Int, stretch: Stretch) {
  live counts = game.visit.castle.towers.map(tower => (tower, stretch.closing.at(tower)))
  live spoken_counts = @counts.map(((tower, said)) => {
    "{tower.title} {said}{if is_wrong(tower) { " (wrong)" } else { "" }}"
  })

  fn is_wrong(tower: Place) -> Bool {
    stretch.closing.at(tower) != stretch.really(game.visit, tower)
  }

  <div
    class="check"
    id="check-{number}"
    role="img"
    aria-label="Check {number}: you said {@spoken_counts.join(", ")}"
  >
    <span class="ordinal">"Check {number}"</span>
    // Nobody is asked for the lawn's count, so its lane has room for a caption.
    <span class="caption">"you said"</span>
    for (tower, said) in @counts key tower {
      <span class="given place-{tower.name}"><b class.mistaken={is_wrong(tower)}>"{said}"</b></span>
    }
  </div>
}

// A larger party has a thicker arrow.
view Arrow(from: Place, to: Place, heads: Int) {
  live start = Int(from) * lane_height + lane_height / 2
  live end = Int(to) * lane_height + lane_height / 2
  live back = if @end > @start { -7 } else { 7 }

  <svg class="arrow" width="16" height={@lanes.size * lane_height} aria-hidden="true">
    <path class="shaft" d="M 8 {@start} V {@end + @back}" stroke-width={0.5 + F64(heads) * 1.2}/>
    <path class="head" d="M 8 {@end - @back / 3} l -6 {@back * 4 / 3} h 12 Z"/>
  </svg>
}
