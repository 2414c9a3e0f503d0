import ../game
import ../rules/answer { Digit }
import ../rules/place { Place }
import ../rules/visit { tower_capacity }
import ../scene/emblem { Emblem }

// The sheet, for a radio check or for the final answer.
pub view Question() {
  live group = game.visit.group
  live is_check = game.round.phase == :checking
  live whereabouts = if @is_check { "on the lawn" } else { "on the bus" }

  <h2 id="question" tabindex="-1" autofocus>
    if @is_check {
      "Radio check {game.round.checks_done() + 1} of {game.round.check_times.size}"
    } else {
      "Is everyone back aboard?"
    }
  </h2>
  <p>
    if @is_check {
      "Driver here. How many are in each tower so far?"
    } else {
      "Not yet. How many are still in each tower?"
    }
  </p>
  <form on.submit={game.submit()}>
    for row, tower in game.visit.castle.towers key row { <CountRow row={row} tower={tower}/> }
    <p class="reading" role="status" class.danger={game.reading is :too_many(_)}>
      match game.reading {
        :unfinished => "Pick or type a number for every tower."
        :too_many(total) => "That’s {total} indoors, but the group is only {@group}."
        :ready(said) => "{said.indoors()} indoors + {said.at(:lawn)} {@whereabouts} = {@group}"
      }
    </p>
    // This is no use until the last row is filled in, so it scrolls with the rows and covers none.
    <button id="send" class="primary main-action" aria-disabled={game.reading is not :ready(_)}>
      if @is_check { "Radio it in" } else { "Lift the roofs" }
    </button>
  </form>
}

view CountRow(row: Int, tower: Place) {
  <fieldset
    class="place-{tower.name}"
    class.next={game.sheet.cursor == row}
    on.focusin={game.point_at(row)}
    on.focusout={game.leave(row)}
    on.keydown={hear_key_in_row(event, row)}
  >
    <legend><Emblem place={tower}/>{tower.title}</legend>
    for count in 0..=tower_capacity {
      <label class="choice">
        <input
          type="radio"
          name={tower.name}
          aria-label="{count} in {tower.title}"
          checked={game.sheet.counts.get(row) == some(some(count))}
          on.change={game.choose(row, count)}
        />
        "{count}"
      </label>
    }
  </fieldset>
}

// In a row, Backspace rubs out that row.
fn hear_key_in_row(event: KeyEvent, row: Int) {
  if event.key != "Backspace" { return }
  game.erase(row)
  event.prevent_default()
  event.stop_propagation()
}

// Digits fill in the towers from left to right, and Backspace goes back one. After the last, Enter
// sends the count.
pub fn hear_key(event: KeyEvent) {
  if event.ctrl or event.alt or event.meta or event.repeat { return }
  if event.key == "Backspace" {
    game.erase(game.sheet.cursor - 1)
  } else {
    number = event.key.to_int() else return
    game.write(Digit.of(number) else return)
  }

  event.prevent_default()

  // The button brings the sheet's sum into sight with it, or the reason that it's refused.
  Window.focus(if game.reading == :unfinished { "question" } else { "send" })
}
