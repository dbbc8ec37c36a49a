// A run is a list of steps that leave every thief, turn for turn, to the way home that he'd take if
// the guardians stood still.
import ./pacing
import ./promises { all_are_home, replayed }
import ./rules { Move, after_turn, moved_unless_gone }
import ./street { Position, Street, Thief }

// The search is made at every turn, so this keeps it to a blink.
pub const effort = 1000

// The steps of a run from here, or none if none is found.
pub fn find(street: Street, start: Position) -> List<Move>? {
  claim if result is some(moves) { is_run(street, start, moves) }

  way = try way_home(street, start)
  moves = try pacing.search(street, start, way, effort)
  if leaves_them_alone(street, start, moves) { moves } else { none }
}

// The thieves, turn by turn, if the guardians stood still. This is none unless all would get home.
fn way_home(street: Street, start: Position) -> List<List<Thief>>? {
  courses = start.thieves.map(thief => rules.course(street, start, thief))
  if not courses.all(course => course.any(it => rules.is_home(street, it))) { return none }
  List.filled_by(
    try courses.map(course => course.size).max(),
    turn => courses.map(course => course[min(turn, course.size - 1)]),
  )
}

fn leaves_them_alone(street: Street, start: Position, moves: [Move]) -> Bool {
  claim if result { is_run(street, start, moves) }

  var now = copy start
  for move in moves {
    next = after_turn(street, now, move) else return false
    if next.thieves != now.thieves.map(thief => rules.moved(street, start, thief)) { return false }
    now = next
  }

  not moves.is_empty() and rules.is_solved(street, now)
}

// Each step is allowed, and leaves the thieves as standing still would. The last brings them home.
pub spec fn is_run(street: Street, start: Position, moves: [Move]) -> Bool {
  moves.size > 0
    and (replayed(street, start, moves) is some(end) and all_are_home(street, end))
    and every turns in 0..=moves.size {
      replayed(street, start, moves[..turns]) is some(now)
        and are_left_alone(street, start, turns, now)
    }
}

// Whether the thieves are as standing still at `start` for that many turns would leave them.
pub spec fn are_left_alone(street: Street, start: Position, turns: Int, now: Position) -> Bool {
  now.thieves.size == start.thieves.size and every i, thief in start.thieves {
    left_alone(street, start, thief, turns) == now.thieves[i]
  }
}

// A thief after some turns in which the guardians stand still, or none if he has got away.
pub spec fn left_alone(street: Street, still: Position, thief: Thief, turns: Int) -> Thief? {
  if turns <= 0 { return thief }
  moved_unless_gone(street, still, try left_alone(street, still, thief, turns - 1))
}

spec fn is_home_after(street: Street, still: Position, thief: Thief, turns: Int) -> Bool {
  left_alone(street, still, thief, turns) is some(now)
    and street.ground(now.at) == :elders
    and now.sack.size == 0
}

pub spec fn all_home_after(street: Street, position: Position, turns: Int) -> Bool {
  every thief in position.thieves { is_home_after(street, position, thief, turns) }
}

// A thief who has got away, or has come round to where he once was, does nothing new.
pub proof fn nothing_new_follows(
  street: Street,
  still: Position,
  thief: Thief,
  states: List<Thief>,
  turns: Int,
) {
  require states.has(thief)
  require every state in states {
    if moved_unless_gone(street, still, state) is some(next) { states.has(next) }
  }

  claim if left_alone(street, still, thief, turns) is some(state) { states.has(state) }

  if turns > 0 { nothing_new_follows(street, still, thief, states, turns - 1) }
}
