// Says which slip would explain a wrong answer, or that no single one does.
import icons { Icon }
import ../game
import ../rules/slips { Slip }
import ../words

// The line under the verdict's heading.
pub view TopLine(found: List<Slip>) {
  live others = found.size - 1

  if found.first() is some(slip) {
    <button
      class="plain top-line"
      aria-current={game.spotlit == slip.index}
      on.click={game.show(slip.index)}
    >
      <span>
        match slip.kind {
          :missed => "Missing crossing {slip.index + 1}"
          :reversed => "Counting crossing {slip.index + 1} backward"
          :one_fewer | :one_more => "Counting crossing {slip.index + 1} as {heads_counted(slip)}"
        }
        " would explain your answer."
        if @others > 0 { " So would {@others.with_noun("other", "others")}." }
      </span>
      <Icon name={icons.circle_play}/>
    </button>
  } else {
    <p class="top-line-without-slip">"No single slip explains your answer."</p>
  }
}

// After a wrong answer without radio checks, this comes under the marks.
pub view WholeVisitExplanation(found: List<Slip>) {
  live count = found.size

  <section>
    if @count == 0 {
      <h3>"No single slip explains it"</h3>
      <p>
        "No one crossing, missed, counted backward or out by one tourist, gives exactly your numbers. Step through the replay to see where you lost them."
      </p>
    } else {
      <h3>
        if @count == 1 {
          "One slip would explain it"
        } else {
          "Any one of these {@count} would explain it"
        }
      </h3>
      <p>"With that slip and no other, you’d get exactly your numbers."</p>
      <SlipList found={found}/>
    }
  </section>
}

pub view SlipList(found: List<Slip>) {
  <ul>
    for slip in found key slip.index { <li><ListedSlip slip={slip}/></li> }
  </ul>
}

view ListedSlip(slip: Slip) {
  live crossing = game.visit.crossings[slip.index]
  live is_crowded =
    game.visit.crossings.any(other => other != @crossing and other.overlaps(@crossing))

  <button
    class="plain listed-slip"
    aria-current={game.spotlit == slip.index}
    on.click={game.show(slip.index)}
  >
    <span>
      <strong>
        match slip.kind {
          :missed => "Did you miss crossing {slip.index + 1}?"
          :reversed => "Did you count crossing {slip.index + 1} backward?"
          :one_fewer
            | :one_more => "Did you count crossing {slip.index + 1} as {heads_counted(slip)}?"
        }
      </strong>
      <small>
        {words.describe(@crossing)}
        if @is_crowded { ", while others were moving" }
      </small>
    </span>
    <Icon name={icons.circle_play}/>
  </button>
}

// What a miscounted party was taken for, such as "3 tourists".
fn heads_counted(slip: Slip) -> Text {
  slip.kind.heads_counted(game.visit.crossings[slip.index]).with_noun("tourist", "tourists")
}
