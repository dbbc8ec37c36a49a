// The buttons that lie over the street: one on each guardian, and one on each square that the
// chosen guardian can step to.
import ./arrows
import ./forecast
import ./game
import ./grid { Direction, Spin, Square }
import ./omens { StepArrow }
import ./preview
import ./rules { Move }

pub view Footholds() {
  live position = game.play.position()

  for i, guardian in @position.guardians key i {
    <button
      class="plain square lead"
      style.--column={guardian.at.column}
      style.--row={guardian.at.row}
      aria-label="{guardian.spin.color} Zangbeto, {guardian.spin.name}"
      aria-pressed={i == game.chosen}
      on.click={game.choose(i)}
    ></button>
  }
  for direction in Direction.all {
    move = Move { guardian: game.chosen, direction }
    to = rules.destination(game.play.layout.street, @position, move) else continue
    <Foothold move={move} to={to} spin={@position.guardians[game.chosen].spin}/>
  }
}

view Foothold(move: Move, to: Square, spin: Spin) {
  live marker = preview.marker(move.direction)

  <button
    class="plain square foothold spin-{spin.name}"
    class.hinted={game.shown_hint == :step(move)}
    style.--column={to.column}
    style.--row={to.row}
    aria-label="Step {move.direction.name}"
    on.click={game.step(move.direction)}
    on.pointermove={@marker.gain_pointer()}
    on.pointerleave={@marker.lose_pointer()}
    on.focus={@marker.gain_focus()}
    on.blur={@marker.lose_focus()}
  >
    <svg viewBox="-50 -50 100 100" aria-hidden="true">
      if game.shown_hint == :step(move) { <circle class="beacon" r="32"/> }
      <g class="disc">
        <circle r="17"/>
        <path d="M-7 3L0 -5L7 3" transform="rotate({90 * Int(move.direction)})"/>
      </g>
      <Consequences move={move} to={to}/>
    </svg>
  </button>
}

// A step that would change what a thief does next carries his new arrow, so that it can be seen
// with no pointer to hover.
view Consequences(move: Move, to: Square) {
  (street, now) = (game.play.layout.street, game.play.position())
  halfway = rules.after_guardian(street, now, move) else return
  unchanged = forecast.foretell(street, omens.outlook)
  forecasts = forecast.foretell(street, halfway)

  for i, next in forecasts key i {
    if next == unchanged[i] { continue }
    corner = arrows.on_marker(to, forecasts, i)
    <g class="consequence" transform="translate({corner.text()}) scale(0.66)">
      <circle r="28"/>
      <StepArrow thief={i} next={next}/>
    </g>
  }
}
