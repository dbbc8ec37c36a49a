// The keys, and the row of buttons under the street.
import icons { Icon }
import widgets/shortcuts { Command }
import ./game
import ./grid { Direction }
import ./navigation

pub type Action = step(Direction) | switch | undo | redo | restart | hint | run

pub const all: List<Command<Action>> = [
  Command { id: :step(:up), label: "Step up", keys: "up" },
  Command { id: :step(:down), label: "Step down", keys: "down" },
  Command { id: :step(:left), label: "Step left", keys: "left" },
  Command { id: :step(:right), label: "Step right", keys: "right" },
  Command { id: :switch, label: "Lead the other Zangbeto", keys: "x" },
  Command { id: :undo, label: "Undo", keys: "z" },
  Command { id: :undo, label: "Undo, too", keys: "mod+z" },
  Command { id: :redo, label: "Redo", keys: "y" },
  Command { id: :restart, label: "Restart", keys: "r" },
  Command { id: :hint, label: "Hint", keys: "h" },
  Command { id: :run, label: "Let him run", keys: "f" },
]

pub fn perform(command: Action) {
  match command {
    :step(direction) => game.step(direction)
    :switch => game.choose_next()
    :undo => game.undo()
    :redo => game.redo()
    :restart => game.restart()
    :hint => game.ask_for_hint()
    :run => game.let_run()
  }
}

pub view Toolbar(children: view()) {
  <div class="toolbar">
    <button class="tin" disabled={game.play.steps == 0} on.click={game.undo()}>
      <Icon name={icons.undo_2}/>"Undo"
    </button>
    <button class="tin" disabled={not game.play.can_redo()} on.click={game.redo()}>
      <Icon name={icons.redo_2}/>"Redo"
    </button>
    <button class="tin" disabled={game.play.steps == 0} on.click={game.restart()}>
      <Icon name={icons.rewind}/>"Restart"
    </button>
    children()
  </div>
}

pub view HintButton() {
  <button class="tin bright" disabled={game.outcome == :solved} on.click={game.ask_for_hint()}>
    <Icon name={icons.lightbulb}/>"Hint"
  </button>
}

pub view PaintButton() {
  <button class="tin bright" on.click={navigation.end_trial()}>
    <Icon name={icons.paintbrush}/>"Paint"
  </button>
}
