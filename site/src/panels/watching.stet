import icons { Icon }
import ../game
import ../words

pub view Watching() {
  live is_running = game.round.is_running()

  <h2>
    if @is_running { "Keep counting…" } else { "Everyone’s holding still" }
  </h2>
  <button autofocus on.click={game.play_or_pause()}>
    <Icon name={if @is_running { icons.pause } else { icons.play }}/>
    if @is_running { "Pause" } else { "Resume" }
  </button>
  <label>
    "The bus is on its way"
    <progress max={game.round.length} value={game.round.time}></progress>
  </label>
  <SpelledOutCrossings/>
  <p class="muted tip">
    "Try saying the counts to yourself from left to right, like a phone number, and change it after each crossing."
  </p>
}

// The crossings that are under way. A screen reader is always told of them.
view SpelledOutCrossings() {
  <div class="spelled-out" class.sr-only={not game.is_spelling_out} role="log">
    for index, crossing in game.visit.crossings
        if crossing.is_under_way(game.round.time)
        key index {
      <p class="place-{crossing.to.name}">{words.describe(crossing)}</p>
    }
  </div>
}
