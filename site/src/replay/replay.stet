import icons { Icon }
import ../game
import ../rules/census { take_census }
import ./chart { Chart }

// How many milliseconds an arrow key winds.
const arrow_step = 200

pub view Replay() {
  live census = take_census(game.visit, game.round.time)
  live is_running = game.round.is_running()

  <section class="replay" aria-label="Replay">
    <div class="controls">
      <button class="play" on.click={game.play_or_pause()}>
        <Icon name={if @is_running { icons.pause } else { icons.play }}/>
        if @is_running {
          "Pause"
        } else if game.round.time == game.round.length {
          "Replay"
        } else {
          "Play"
        }
      </button>
      <button class="icon" aria-label="Previous crossing" on.click={game.show_previous()}>
        <Icon name={icons.skip_back}/>
      </button>
      <button class="icon" aria-label="Next crossing" on.click={game.show_next()}>
        <Icon name={icons.skip_forward}/>
      </button>
      <input
        type="range"
        aria-label="Time"
        aria-valuetext="{game.round.time / 1000} seconds"
        min="0"
        max={game.round.length}
        value={Int(game.round.time)}
        on.input={game.wind_to(value)}
        on.keydown={hear_arrow(event)}
      />
      <p class="head-count">
        <span class="census">
          "{@census.indoors()} indoors + {@census.outdoors()} outdoors = {game.visit.group}"
        </span>
        <small class="walking">
          if @census.walking == 0 {
            "Nobody is crossing"
          } else {
            "Outdoors includes {@census.walking} crossing"
          }
        </small>
      </p>
    </div>
    <Chart/>
  </section>
}

// The slider's own step is a millisecond, so that it can stop just where a crossing does.
fn hear_arrow(event: KeyEvent) {
  if event.ctrl or event.alt or event.meta { return }
  match event.key {
    "ArrowRight" | "ArrowUp" => game.wind_to(game.round.time + arrow_step)
    "ArrowLeft" | "ArrowDown" => game.wind_to(game.round.time - arrow_step)
    else => return
  }

  event.prevent_default()
}
