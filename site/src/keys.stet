// Playing by keyboard.
import widgets/shortcuts { Command }
import ./game
import ./rules/layout { Piece }
import ./rules/letters { lettered }
import ./rules/replay { Replay }

pub type Action = go_on | stop | replay | pick(Piece) | follow(Piece?)

// These are the ones that the help lists.
pub const fixed_commands: List<Command<Action>> = [
  Command { id: Action.go_on, label: "Start a round, or check your picks", keys: "enter" },
  Command { id: Action.stop, label: "Stop the swirl", keys: "escape" },
  Command { id: Action.replay, label: "Play or pause the replay", keys: "r" },
]

var listener = shortcuts.Listener()

fn letter_commands() -> List<Command<Action>> {
  if game.replay is some(replay) { return follow_commands(replay) }
  round = game.round else return []
  lettered(round.film).map(named => Command {
    id: Action.pick(named.piece),
    label: "Pick {named.letter}",
    keys: named.letter.lower_ascii(),
  })
}

// As with a pick, the same letter again undoes it.
fn follow_commands(replay: Replay) -> List<Command<Action>> {
  replay.choices().map(named => Command {
    id: Action.follow(if replay.followed == named.piece { none } else { named.piece }),
    label: "Follow {named.letter}",
    keys: named.letter.lower_ascii(),
  })
}

// The tray and the help show their letters as capitals, so those have to work too.
fn with_capitals(commands: List<Command<Action>>) -> List<Command<Action>> {
  letters = commands.filter(command => command.keys.size == 1)
  commands + letters.map(command => Command { ..command, keys: "shift+{command.keys}" })
}

pub fn press(event: KeyEvent) {
  // If Enter were allowed to repeat, it would check the picks and then skip the result.
  if event.repeat {
    if event.key == "Enter" { event.prevent_default() }
    return
  }

  // A control that has the focus keeps Enter for itself.
  if event.key == "Enter" and not event.target_is_self { return }
  commands = with_capitals(fixed_commands + letter_commands())
  if @listener.press(event, commands) is some(wanted) { run(wanted) }
}

fn run(wanted: Action) {
  match wanted {
    :go_on => if game.is_under_way { game.answer() } else { game.start() }
    :stop => if game.is_moving { game.give_up() }
    :replay => game.play_or_pause()
    :pick(piece) => game.toggle(piece)
    :follow(piece) => game.follow(piece)
  }
}
