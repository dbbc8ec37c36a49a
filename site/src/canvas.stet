// The draft, with a button on each of its squares, and the brushes that paint them.
import icons { Icon }
import widgets/shortcuts { Command }
import ./art/scenery { Scenery }
import ./art/shops { Door }
import ./art/signs { Bracket, HandBoard, SharedPoles }
import ./art/thief { Runner }
import ./art/zangbeto { Zangbeto }
import ./brush { Brush }
import ./forecast { Forecast }
import ./grid { Direction, Square }
import ./motion { ThiefPose }
import ./omens { StepArrow }
import ./plan { Cell }
import ./point { Point, center, square_size }
import ./street { Street }
import ./workshop

const arrow_keys: List<Command<Direction>> = [
  Command { id: :up, label: "Square above", keys: "up" },
  Command { id: :down, label: "Square below", keys: "down" },
  Command { id: :left, label: "Square to the left", keys: "left" },
  Command { id: :right, label: "Square to the right", keys: "right" },
]

fn id_of(at: Square) -> HtmlName { "square-{at.column + 1}-{at.row + 1}" }

pub view Canvas() {
  var keys = shortcuts.Listener()

  live plan = workshop.painted
  live frame = "0 0 {@plan.width * square_size} {@plan.height * square_size}"

  fn move(way: Direction) {
    workshop.choose(workshop.cursor.toward(way))
    Window.focus(id_of(workshop.cursor))
  }

  task take_focus { Window.focus(id_of(workshop.cursor)) }

  <div class="canvas" style.--columns={@plan.width} style.--rows={@plan.height}>
    <svg viewBox={@frame} aria-hidden="true"><Scenery street={@plan.street()}/></svg>
    <svg class="figures" viewBox={@frame} aria-hidden="true">
      <SharedPoles signs={motion.scene_at([@plan.start()], 0.0).signs}/>
      // As in play, the tall guardians are drawn behind the signs and the thieves.
      for at in @plan.squares().sorted_by(it => layer(@plan.cell(it))) key at {
        <g transform="translate({center(at).text()})"><Contents cell={@plan.cell(at)}/></g>
      }
    </svg>
    <div
      role="grid"
      aria-label="The draft"
      on.keydown={if @keys.press(event, arrow_keys) is some(way) { move(way) }}
    >
      for row in 0..@plan.height {
        <div role="row">
          for column in 0..@plan.width {
            at = Square { column, row }
            <div role="gridcell" aria-selected={at == workshop.cursor}>
              <button
                id={id_of(at)}
                class="plain"
                tabindex={if at == workshop.cursor { 0 } else { -1 }}
                aria-label={brush.describe(@plan, at)}
                on.focus={workshop.choose(at)}
                on.click={workshop.paint(at)}
              ></button>
            </div>
          }
        </div>
      }
    </div>
  </div>
}

fn layer(cell: Cell) -> Int {
  match cell.figure {
    none => 0
    some(:guardian(_)) => 1
    else => 2
  }
}

const origin = Point { x: 0.0, y: 0.0 }

// All that's on a square but its scenery.
view Contents(cell: Cell) {
  if cell.ground is :door(shop) { <Door shop={shop} is_returned={false}/> }
  match cell.figure {
    none => {}
    some(:guardian(spin)) => <Zangbeto spin={spin}/>
    some(:sign(way, pole)) => <g class="sign">
      <Bracket/>
      <g transform="rotate({90 * (Int(way) - 1)})"><HandBoard pole={pole?.number}/></g>
    </g>
    some(:thief(outfit, way, sack)) => <g class="thief">
      pose = ThiefPose { at: origin, faces_left: way == :left, stride: 0.0, sack: sack.shops() }
      next = Forecast { at: Square { column: 0, row: 0 }, intent: :run(way), escapes: false }
      <Runner index={Int(outfit)} pose={pose} crouch={0.0} bow={0.0}/>
      <g transform="translate({46 * way.across} {50 * way.downward}) scale(0.8)">
        <StepArrow thief={Int(outfit)} next={next}/>
      </g>
    </g>
  }
}

pub view Brushes() {
  <fieldset class="signboard brushes">
    <legend>
      <span class="wide-only">"Pick a brush, and press a square. "</span>
      "Brush: "
      <strong>{workshop.in_hand.label()}</strong>
    </legend>
    for i, choice in brush.all key i {
      <label>
        <input
          type="radio"
          name="brush"
          data-tip={choice.label()}
          aria-label={choice.label()}
          checked={choice == workshop.in_hand}
          on.change={workshop.pick_up(choice)}
        />
        match choice {
          :pointer => <Icon name={icons.pointer}/>
          :eraser => <Icon name={icons.eraser}/>
          else => <Swatch brush={choice}/>
        }
      </label>
    }
  </fieldset>
}

view Swatch(brush: Brush) {
  live cell = brush.sample()

  <svg class="swatch" viewBox="0 0 100 100" aria-hidden="true">
    <Scenery street={Street { rows: [[@cell.ground]] }}/>
    <g
      transform={
        if brush is :guardian(_) {
          "translate(50 65) scale(0.68)"
        } else {
          "translate(50 50) scale(0.9)"
        }
      }
    >
      <Contents cell={@cell}/>
    </g>
  </svg>
}
