// Says which slip would explain a wrong answer, or that no single one does.
import icons { Icon }
import ../game
import ../rules/answer { Answer }
import ../rules/slips { Slip, explain_answer }
import ../words

// The line under the verdict's heading.
pub view TopLine(said: Answer) {
  live found = explain_answer(game.visit, said, game.stretches, game.listed_slips)
  live others = @found.size - 1

  if @found.first() is some(slip) {
    counted =
      slip.kind.heads_counted(game.visit.crossings[slip.index]).with_noun("tourist", "tourists")
    <button
      class="plain top-line"
      aria-current={game.spotlit == slip.index}
      on.click={game.show(slip.index)}
    >
      <span>
        match slip.kind {
          :missed => "Missing crossing {slip.index + 1}"
          :reversed => "Counting crossing {slip.index + 1} backward"
          :one_fewer | :one_more => "Counting crossing {slip.index + 1} as {counted}"
        }
        " would explain your answer."
        if @others > 0 { " So would {@others.with_noun("other", "others")}." }
      </span>
      <Icon name={icons.circle_play}/>
    </button>
  } else {
    <p class="top-line-without-slip">"No single slip explains your answer."</p>
  }
}

// After a wrong answer without radio checks, this comes under the marks.
pub view WholeVisitExplanation() {
  live count = game.listed_slips.size

  <section>
    if @count == 0 {
      <h3>"No single slip explains it"</h3>
      <p>
        "No one crossing, missed, counted backward or out by one tourist, gives exactly your numbers. Step through the replay to see where you lost them."
      </p>
    } else {
      <h3>
        if @count == 1 {
          "One slip would explain it"
        } else {
          "Any one of these {@count} would explain it"
        }
      </h3>
      <p>"With that slip and no other, you’d get exactly your numbers."</p>
      <SlipList found={game.listed_slips}/>
    }
  </section>
}

pub view SlipList(found: List<Slip>) {
  <ul>
    for slip in found key slip.index { <li><ListedSlip slip={slip}/></li> }
  </ul>
}

view ListedSlip(slip: Slip) {
  live crossing = game.visit.crossings[slip.index]
  live counted = slip.kind.heads_counted(@crossing).with_noun("tourist", "tourists")
  live is_crowded =
    game.visit.crossings.any(other => other != @crossing and other.overlaps(@crossing))

  <button
    class="plain listed-slip"
    aria-current={game.spotlit == slip.index}
    on.click={game.show(slip.index)}
  >
    <span>
      <strong>
        match slip.kind {
          :missed => "Did you miss crossing {slip.index + 1}?"
          :reversed => "Did you count crossing {slip.index + 1} backward?"
          :one_fewer | :one_more => "Did you count crossing {slip.index + 1} as {@counted}?"
        }
      </strong>
      <small>
        {words.describe(@crossing)}
        if @is_crowded { ", while others were moving" }
      </small>
    </span>
    <Icon name={icons.circle_play}/>
  </button>
}
