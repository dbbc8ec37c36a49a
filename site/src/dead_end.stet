// Checks the evidence that a street can't be won, so that the search needn't be trusted.
import ./grid { Direction }
import ./promises { all_are_home, replayed }
import ./rules { Move }
import ./street { Position, Street, Thief }

// A position is in a dead end if it's listed, or if any of its thieves is a stray.
pub data DeadEnd { positions: Set<Position>, strays: Set<Thief> }

fn DeadEnd.holds(self, position: Position) -> Bool {
  position.thieves.any(thief => @strays.has(thief)) or @positions.has(position)
}

// Whether `start` is in the dead end, no step leads out of it, and nothing in it is a win.
pub fn DeadEnd.traps(self, street: Street, start: Position) -> Bool {
  @holds(start)
    and @strays.all(thief => @keeps_astray(street, start, thief))
    and @positions.all(position => @keeps_in(street, position))
}

fn DeadEnd.keeps_astray(self, street: Street, start: Position, thief: Thief) -> Bool {
  street.ground(thief.at) != :elders
    and lucky_steps(street, start, thief).all(next => @strays.has(next))
}

fn DeadEnd.keeps_in(self, street: Street, position: Position) -> Bool {
  not rules.is_solved(street, position)
    and rules.allowed_steps(street, position)
      .all(move => rules.after_turn(street, position, move) is some(next) and @holds(next))
}

const nobody = Position { guardians: [], signs: [], thieves: [] }

// Under a sign he might run any way, and anywhere a guardian might turn him back.
pub fn lucky_steps(street: Street, start: Position, thief: Thief) -> List<Thief> {
  if street.ground(thief.at) is :way_out | :elders { return [] }
  ways = Direction.all.filter(way => way == thief.heading or start.has_sign_at(thief.at))
  ways.flat_map(way => [
    rules.moved(street, nobody, thief.facing(way)),
    thief.facing(way.opposite()),
  ])
}

// No list of moves, of any length, brings the thieves home.
pub spec fn cannot_be_won(street: Street, start: Position) -> Bool {
  every moves: List<Move> {
    if replayed(street, start, moves) is some(end) { not all_are_home(street, end) }
  }
}

spec fn signs_hang_alike(one: Position, other: Position) -> Bool {
  one.signs.size == other.signs.size and every i, sign in one.signs { other.signs[i].at == sign.at }
}

// Whichever way the signs point, and wherever the guardians stand, a thief takes a lucky step.
proof fn every_step_is_lucky(street: Street, start: Position, now: Position, thief: Thief) {
  require signs_hang_alike(start, now) and street.ground(thief.at) is not (:way_out | :elders)
  claim lucky_steps(street, start, thief).has(rules.moved(street, now, thief))

  way = now.signs.first_where(sign => sign.at == thief.at)?.points else thief.heading
  prove way == thief.heading or start.has_sign_at(thief.at)
  prove rules.moved(street, now, thief) == rules.moved(street, nobody, thief.facing(way))
    or rules.moved(street, now, thief) == thief.facing(way.opposite())
}

proof fn no_turn_leads_out(
  dead_end: DeadEnd,
  street: Street,
  start: Position,
  before: Position,
  move: Move,
  after: Position,
) {
  require dead_end.traps(street, start) and rules.after_turn(street, before, move) == some(after)
  require dead_end.holds(before) and signs_hang_alike(start, before)
  claim dead_end.holds(after) and signs_hang_alike(start, after)

  halfway = rules.after_guardian(street, before, move) else return
  if before.thieves.find_where(thief => dead_end.strays.has(thief)) is some(stray) {
    every_step_is_lucky(street, start, halfway, before.thieves[stray])
    prove dead_end.strays.has(after.thieves[stray])
  } else {
    prove rules.allowed_steps(street, before).has(move)
  }
}

proof fn no_route_leads_out(dead_end: DeadEnd, street: Street, start: Position, moves: [Move]) {
  require dead_end.traps(street, start)
  claim if replayed(street, start, moves) is some(end) {
    dead_end.holds(end) and signs_hang_alike(start, end)
  }

  last = moves.last() else return
  no_route_leads_out(dead_end, street, start, moves[..moves.size - 1])
  before = replayed(street, start, moves[..moves.size - 1]) else return
  after = rules.after_turn(street, before, last) else return
  no_turn_leads_out(dead_end, street, start, before, last, after)
}

pub proof fn a_trap_cannot_be_won(dead_end: DeadEnd, street: Street, start: Position) {
  require dead_end.traps(street, start)
  claim cannot_be_won(street, start)

  prove every moves: List<Move> {
    if replayed(street, start, moves) is some(end) { not all_are_home(street, end) }
  } by {
    no_route_leads_out(dead_end, street, start, moves)
  }
}
