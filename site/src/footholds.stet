// The buttons that lie over the street: one on each guardian, and one on each square that the
// chosen guardian can step to.
import ./game
import ./grid { Direction, Spin, Square }
import ./rules { Move }

table color(spin: Spin) -> Str {
  :clockwise        => "Crimson"
  :counterclockwise => "Green"
}

pub view Footholds() {
  live position = game.play.position()

  for i, guardian in @position.guardians key i {
    <button
      class="plain square lead"
      style.--column={guardian.at.column}
      style.--row={guardian.at.row}
      aria-label="{color(guardian.spin)} Zangbeto, {guardian.spin.name}"
      aria-pressed={i == game.chosen}
      on.click={game.choose(i)}
    ></button>
  }
  for direction in Direction.all {
    move = Move { guardian: game.chosen, direction }
    to = rules.destination(game.play.level.street, @position, move) else continue
    <Foothold move={move} to={to} spin={@position.guardians[game.chosen].spin}/>
  }
}

view Foothold(move: Move, to: Square, spin: Spin) {
  <button
    class="plain square foothold spin-{spin.name}"
    style.--column={to.column}
    style.--row={to.row}
    aria-label="Step {move.direction.name}"
    on.click={game.step(move.direction)}
  >
    <svg viewBox="-50 -50 100 100" aria-hidden="true">
      <g class="disc">
        <circle r="17"/>
        <path d="M-7 3L0 -5L7 3" transform="rotate({90 * Int(move.direction)})"/>
      </g>
    </svg>
  </button>
}
