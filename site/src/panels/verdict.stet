import icons { Icon }
import ../game
import ../rules/answer { Answer }
import ../rules/place { Place }
import ../scene/emblem { Emblem }
import ../tour/progress { most_stars }
import ../tour/week { Day }
import ./explanation { TopLine, WholeVisitExplanation }
import ./sharing { ShareButton }
import ./stars { StarRow }
import ./stretches { Stretches }

// The heading takes the focus, so that a second press of Enter doesn't skip past the result.
pub view Verdict(said: Answer) {
  live visit = game.visit
  live towers = @visit.castle.towers
  live right = @towers.count(tower => said.at(tower) == @visit.remaining(tower))
  live aboard = @visit.remaining(:lawn)
  live is_perfect = said.is_right(@visit)

  <h2 tabindex="-1" autofocus>
    if @is_perfect { "All accounted for!" } else { "{@right} of {@towers.size} towers right" }
  </h2>
  if not @is_perfect {
    <TopLine found={game.explanation.top_line}/>
  } else if game.has_save_failed {
    <p class="unsaved" role="alert">"Your stars couldn’t be saved on this device."</p>
  }
  <p class="total">
    "{@visit.group - @aboard} still indoors and {@aboard} on the bus make {@visit.group}."
  </p>
  <ul class="marks">
    for tower in @towers {
      <Mark tower={tower} really={@visit.remaining(tower)} said={said.at(tower)}/>
    }
  </ul>
  if @is_perfect { <Reward/> }
  if game.has_checks {
    <Stretches/>
  } else if not @is_perfect {
    <WholeVisitExplanation found={game.explanation.listed}/>
    <button on.click={game.go_again_with_checks()}>"Another group, with radio checks"</button>
  }
  <Onward is_perfect={@is_perfect}/>
  <ShareButton/>
}

view Mark(tower: Place, really: Int, said: Int) {
  <li class="place-{tower.name}" class.wrong={said != really}>
    <span class="tower"><Emblem place={tower}/>{tower.title}</span>
    <strong>"{really}"</strong>
    <small>
      if said == really { <Icon name={icons.check}/> "right" } else { "you said {said}" }
    </small>
  </li>
}

view Reward() {
  live total = game.earned.total()
  live possible = Day.all.size * most_stars

  <div class="reward">
    <StarRow earned={game.pace.stars}/>
    <p>
      if @total == @possible {
        "That’s all {@possible} stars. The bus company would like to offer you a job."
      } else if game.earned.first_unwon() is none {
        "You’ve brought everyone home on all seven days, and have {@total} of {@possible} stars. A faster pace earns more."
      } else {
        "The guide knows just where to look. You have {@total} of the week’s {@possible} stars."
      }
    </p>
  </div>
}

view Onward(is_perfect: Bool) {
  <div class="actions">
    <button
      class="main-action"
      class.primary={not is_perfect or game.day.next() is none}
      on.click={game.go_to(game.day)}
    >
      "Another group"
    </button>
    if game.day.next() is some(next) {
      <button class="main-action" class.primary={is_perfect} on.click={game.go_to(next)}>
        "On to {next.title}"
      </button>
    }
  </div>
}
