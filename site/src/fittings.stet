// The workshop's keys, and the controls for whatever is on the chosen square.
import icons { Icon }
import widgets/shortcuts { Command }
import ./art/shops { Thing }
import ./brush { Stroke }
import ./grid { Direction }
import ./plan { Pole }
import ./street { Shop }
import ./workshop

pub type Action = strike(Stroke) | undo | redo

pub const commands: List<Command<Action>> = [
  Command { id: :strike(:turn), label: "Turn", keys: "t" },
  Command { id: :strike(:point(:up)), label: "Point up", keys: "shift+up" },
  Command { id: :strike(:point(:down)), label: "Point down", keys: "shift+down" },
  Command { id: :strike(:point(:left)), label: "Point left", keys: "shift+left" },
  Command { id: :strike(:point(:right)), label: "Point right", keys: "shift+right" },
  Command { id: :strike(:paint(:eraser)), label: "Remove", keys: "delete" },
  Command { id: :strike(:paint(:eraser)), label: "Remove, too", keys: "backspace" },
  Command { id: :undo, label: "Undo", keys: "z" },
  Command { id: :undo, label: "Undo, too", keys: "mod+z" },
  Command { id: :redo, label: "Redo", keys: "y" },
]

pub fn perform(command: Action) {
  match command {
    :strike(stroke) => workshop.strike(stroke)
    :undo => workshop.undo()
    :redo => workshop.redo()
  }
}

pub view Fittings() {
  live figure = workshop.painted.cell(workshop.cursor).figure

  <div class="signboard fittings" role="group" aria-label="The chosen square">
    <p class="chosen" role="status">{brush.describe(workshop.painted, workshop.cursor)}</p>
    match @figure {
      some(:sign(way, pole)) => {
        <Compass way={way}/>
        <div class="choices">
          <PoleButton pole={none} is_pressed={pole is none}/>
          for choice in Pole.all { <PoleButton pole={choice} is_pressed={pole == choice}/> }
        </div>
      }
      some(:thief(_, way, sack)) => {
        <Compass way={way}/>
        <div class="choices">
          <span class="caption">"Sack"</span>
          for shop in Shop.all { <SackButton shop={shop} is_carried={sack.has(shop)}/> }
        </div>
      }
      else => {}
    }
    <button class="tin" on.click={workshop.strike(:paint(:eraser))}>
      <Icon name={icons.eraser}/>"Remove"
    </button>
  </div>
}

view Compass(way: Direction) {
  <div class="choices">
    for choice in Direction.all {
      <button
        class="tin"
        aria-label="Point {choice.name}"
        aria-pressed={choice == way}
        on.click={workshop.strike(:point(choice))}
      >
        <span class="needle" style.rotate="{90 * Int(choice)}deg">
          <Icon name={icons.arrow_up}/>
        </span>
      </button>
    }
    <button
      class="tin"
      aria-label="Turn"
      data-tip="Turn"
      data-tip-keys="T"
      on.click={workshop.strike(:turn)}
    >
      <Icon name={icons.rotate_cw}/>
    </button>
  </div>
}

view PoleButton(pole: Pole?, is_pressed: Bool) {
  <button class="tin" aria-pressed={is_pressed} on.click={workshop.strike(:join(pole))}>
    match pole {
      none => "No pole"
      some(:yellow) => "Yellow pole"
      some(:blue) => "Blue pole"
    }
  </button>
}

view SackButton(shop: Shop, is_carried: Bool) {
  <button
    class="tin"
    data-tip="Carry the {shop.thing}"
    aria-label="Carry the {shop.thing}"
    aria-pressed={is_carried}
    on.click={workshop.strike(:carry(shop, not is_carried))}
  >
    <svg class="loot" viewBox="-26 -26 52 52" aria-hidden="true"><Thing shop={shop}/></svg>
  </button>
}

pub view Rewinder() {
  <div class="rewinder">
    <button class="tin" disabled={not workshop.easel.can_undo()} on.click={workshop.undo()}>
      <Icon name={icons.undo_2}/>"Undo"
    </button>
    <button class="tin" disabled={not workshop.easel.can_redo()} on.click={workshop.redo()}>
      <Icon name={icons.redo_2}/>"Redo"
    </button>
  </div>
}
