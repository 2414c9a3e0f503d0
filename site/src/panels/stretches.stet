// After a go with radio checks, explains each stretch by itself.
import icons { Icon }
import ../game
import ../rules/slips { Finding }
import ../rules/stretch { Stretch }
import ./explanation { SlipList }

pub view Stretches() {
  for index, stretch in game.explanation.stretches key index {
    finding = game.explanation.findings[index]
    <StretchExplanation number={index + 1} stretch={stretch} finding={finding}/>
  }
}

view StretchExplanation(number: Int, stretch: Stretch, finding: Finding) {
  live is_last = number == game.explanation.stretches.size
  live start = if number == 1 { "empty towers" } else { "your count at check {number - 1}" }

  <section id="stretch-{number}">
    <h3>"Stretch {number} " <small>"crossings {stretch.first + 1} to {stretch.end}"</small></h3>
    <Comparison
      stretch={stretch}
      occasion={if @is_last { "At the bus" } else { "Check {number}" }}
    />
    <p class="finding">
      match finding {
        :right => <strong class="right"><Icon name={icons.check}/> "Right."</strong>
        :carried => {
          <strong>"Carried."</strong>
          " Counting this stretch correctly from {@start} gives what you said, so there’s no new slip."
        }
        :slipped(found) => {
          <strong>
            if found.size == 1 {
              "One slip would explain this stretch."
            } else {
              "Any one of these {found.size} would explain this stretch."
            }
          </strong>
          " Counting on from {@start}, with that slip alone, gives what you said."
        }
        :unexplained => <strong>"No single slip explains this stretch."</strong>
      }
    </p>
    if finding is :slipped(found) { <SlipList found={found}/> }
  </section>
}

// The closing count, as it was given and as it really was.
view Comparison(stretch: Stretch, occasion: Str) {
  live towers = game.visit.castle.towers

  <table>
    <thead>
      <tr>
        <th scope="col">{occasion}</th>
        for tower in @towers {
          <th scope="col" class="place-{tower.name}">{tower.title}</th>
        }
      </tr>
    </thead>
    <tbody>
      <tr class="given">
        <th scope="row">"You said"</th>
        for tower in @towers {
          said = stretch.closing.at(tower)
          <td><span class.mistaken={said != stretch.really(game.visit, tower)}>"{said}"</span></td>
        }
      </tr>
      <tr class="really">
        <th scope="row">"Really"</th>
        for tower in @towers { <td>"{stretch.really(game.visit, tower)}"</td> }
      </tr>
    </tbody>
  </table>
}
