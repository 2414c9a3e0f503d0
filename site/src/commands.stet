// The keyboard. One list gives both the keys and the help that describes them.
import widgets/shortcuts { Command, Listener }
import ./game
import ./panels/question

pub type Order = play | previous | next | help

pub const all: List<Command<Order>> = [
  Command { id: :play, label: "Start, pause or resume", keys: "p" },
  Command { id: :previous, label: "Replay the previous crossing", keys: "j" },
  Command { id: :next, label: "Replay the next crossing", keys: "k" },
  Command { id: :help, label: "How to play", keys: "?" },
]

pub var is_help_open = false
var listener = Listener()

// The tourists wait while the help covers them.
pub fn open_help() {
  game.pause()
  @is_help_open = true
}

pub fn close_help() { @is_help_open = false }

pub fn hear_key(event: KeyEvent) {
  if game.round.wants_a_count() { question.hear_key(event) }
  order = @listener.press(event, all) else return
  match order {
    :play => if not event.repeat { game.play_or_pause() }
    :previous => game.show_previous()
    :next => game.show_next()
    :help => open_help()
  }
}
