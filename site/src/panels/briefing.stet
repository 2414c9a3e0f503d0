import ../game
import ../rules/crossing
import ../scene/people { Head }
import ../tour/pace { Pace }
import ../tour/week
import ./stars { StarRow }

pub view Briefing() {
  <h2>"{game.visit.group} tourists, {game.visit.castle.towers.size} towers"</h2>
  <p>{week.briefing(game.day)}</p>
  <RollCall/>
  <ol class="steps">
    <li>"Every tower starts empty. Watch the doors and the bridges."</li>
    <li><strong>"Keep a count for each tower"</strong> " in your head."</li>
    <li>"When the bus comes, say how many are still in each one."</li>
  </ol>
  <fieldset class="paces">
    <legend>"Pace, and the stars for a perfect count"</legend>
    for pace in Pace.all {
      <label class="choice">
        <input
          type="radio"
          name="pace"
          aria-label={pace.title}
          checked={pace == game.pace}
          on.change={game.set_pace(pace)}
        />
        {pace.title}
        <StarRow earned={pace.stars}/>
      </label>
    }
  </fieldset>
  <label>
    <input
      type="checkbox"
      role="switch"
      checked={game.has_checks}
      on.change={game.set_checks(checked)}
    />
    "Radio checks"
  </label>
  <label>
    <input
      type="checkbox"
      role="switch"
      checked={game.is_spelling_out}
      on.change={game.set_spelling_out(checked)}
    />
    "Spell out each crossing in words"
  </label>
  <div class="actions">
    <button class="primary main-action" autofocus on.click={game.play_or_pause()}>
      "Let them in"
    </button>
  </div>
}

view RollCall() {
  <svg class="roll-call" viewBox="0 0 {crossing.largest_group * 26} 28" aria-hidden="true">
    for tourist in 0..game.visit.group {
      <g transform="translate({tourist * 26 + 13} 17)"><Head tourist={tourist}/></g>
    }
  </svg>
}
