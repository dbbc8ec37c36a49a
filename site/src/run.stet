// A run is a list of steps that leave every thief, turn for turn, to the way home that he'd take if
// the guardians stood still.
import ./course { left_alone }
import ./forecast { outlook }
import ./pacing
import ./promises { all_are_home, goes_as_shown }
import ./rules { Move, after_turn }
import ./street { Position, Street, Thief }

// The search is made at every turn, so this keeps it to a blink.
pub const effort = 1000

// The positions begin with the one that the run starts from.
pub data Run { moves: List<Move>, positions: List<Position> }

pub fn find(street: Street, start: Position) -> Run? {
  claim if result is some(found) { is_run(street, start, found) }

  way = try way_if_left_alone(street, start)
  checked(street, start, try pacing.search(street, start, way, effort))
}

// The thieves, turn by turn, if the guardians stood still. This is none unless all would get home.
fn way_if_left_alone(street: Street, start: Position) -> List<List<Thief>>? {
  courses = start.thieves.map(thief => course.of(street, start, thief))
  if not courses.all(states => states.any(it => rules.is_home(street, it))) { return none }
  List.filled_by(
    try courses.map(states => states.size).max(),
    turn => courses.map(states => states[min(turn, states.size - 1)]),
  )
}

fn checked(street: Street, start: Position, take moves: List<Move>) -> Run? {
  claim if result is some(found) { is_run(street, start, found) }

  var positions: List<Position> = [start]
  for turn, move in moves {
    invariant positions.size == turn + 1 and positions[0] == start
    invariant every i in 0..turn {
      after_turn(street, positions[i], moves[i]) == some(positions[i + 1])
    }

    invariant every i, position in positions { are_left_alone(street, start, i, position) }

    next = try after_turn(street, positions[turn], move)
    if next.thieves != positions[turn].thieves.map(it => rules.moved(street, start, it)) {
      return none
    }

    positions.push(next)
  }

  if moves.is_empty() or not rules.is_solved(street, positions[moves.size]) { return none }
  Run { moves, positions }
}

// Each step is allowed, and leaves the thieves as standing still would. The last brings them home.
pub spec fn is_run(street: Street, start: Position, run: Run) -> Bool {
  run.moves.size > 0
    and run.positions.size == run.moves.size + 1
    and run.positions[0] == start
    and (every i, move in run.moves {
      after_turn(street, run.positions[i], move) == some(run.positions[i + 1])
    })
    and (every i, position in run.positions { are_left_alone(street, start, i, position) })
    and all_are_home(street, run.positions[run.moves.size])
}

// Whether the thieves are as standing still at `start` for that many turns would leave them.
pub spec fn are_left_alone(street: Street, start: Position, turns: Int, now: Position) -> Bool {
  now.thieves.size == start.thieves.size and every i, thief in start.thieves {
    left_alone(street, start, thief, turns) == now.thieves[i]
  }
}

spec fn is_home_after(street: Street, still: Position, thief: Thief, turns: Int) -> Bool {
  left_alone(street, still, thief, turns) is some(now)
    and street.ground(now.at) == :elders
    and now.sack.size == 0
}

pub spec fn all_home_after(street: Street, position: Position, turns: Int) -> Bool {
  every thief in position.thieves { is_home_after(street, position, thief, turns) }
}

pub proof fn a_run_starts_as_shown(street: Street, start: Position, move: Move, next: Position) {
  require after_turn(street, start, move) == some(next) and are_left_alone(street, start, 1, next)
  claim goes_as_shown(street, start, next)

  // Only one intent leads to each place and heading, so this step bears the street out as it
  // stands.
  halfway = rules.after_guardian(street, start, move) else return
  prove every i, thief in start.thieves {
    rules.intent(street, halfway, thief) == rules.intent(street, start, thief)
  } by {
    prove left_alone(street, start, thief, 0) == thief
    prove rules.moved(street, start, thief) == next.thieves[i]
    prove rules.moved(street, halfway, thief) == next.thieves[i]
  }

  prove rules.allowed_steps(street, start).has(move)
  prove outlook(street, start) == start
}
