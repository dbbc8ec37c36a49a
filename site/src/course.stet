// Where a thief would go if the guardians stood still. The dotted trail shows it, and a run keeps
// him to it.
import ./rules
import ./street { Position, Street, Thief }

// All that a thief would go through if the guardians stood still, until he gets away or starts to
// repeat himself.
pub fn of(street: Street, position: Position, thief: Thief) -> List<Thief> {
  claim every i, state in result { left_alone(street, position, thief, i) == state }
  claim every turns: Int {
    if left_alone(street, position, thief, turns) is some(state) { result.has(state) }
  }

  var seen = Set<Thief>(), states = List<Thief>(), runner = copy thief
  while not seen.has(runner) {
    invariant every state: Thief { seen.has(state) == states.has(state) }
    invariant left_alone(street, position, thief, states.size) == runner
    invariant every state in states {
      moved_unless_gone(street, position, state) is some(next)
        and (next == runner or states.has(next))
    }

    seen.add(copy runner)
    states.push(copy runner)
    runner = moved_unless_gone(street, position, runner) else break
  }

  prove every turns: Int {
    if left_alone(street, position, thief, turns) is some(state) { states.has(state) }
  } by {
    nothing_new_follows(street, position, thief, states, turns)
  }

  states
}

fn moved_unless_gone(street: Street, position: Position, thief: Thief) -> Thief? {
  if street.ground(thief.at) == :way_out { none } else { rules.moved(street, position, thief) }
}

// A thief after some turns in which the guardians stand still, or none if he has got away.
pub spec fn left_alone(street: Street, still: Position, thief: Thief, turns: Int) -> Thief? {
  if turns <= 0 { return thief }
  moved_unless_gone(street, still, try left_alone(street, still, thief, turns - 1))
}

// A thief who has got away, or has come round to where he once was, does nothing new.
pub proof fn nothing_new_follows(
  street: Street,
  still: Position,
  thief: Thief,
  states: List<Thief>,
  turns: Int,
) {
  require states.has(thief)
  require every state in states {
    if moved_unless_gone(street, still, state) is some(next) { states.has(next) }
  }

  claim if left_alone(street, still, thief, turns) is some(state) { states.has(state) }

  if turns > 0 { nothing_new_follows(street, still, thief, states, turns - 1) }
}
