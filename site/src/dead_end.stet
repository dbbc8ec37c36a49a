// Checks the evidence that a street can't be won, so that the search needn't be trusted.
import ./grid { Direction }
import ./rules
import ./street { Position, Street, Thief }

// A position is in a dead end if it's listed, or if any of its thieves is a stray.
pub data DeadEnd { positions: Set<Position>, strays: Set<Thief> }

fn DeadEnd.holds(self, position: Position) -> Bool {
  position.thieves.any(thief => @strays.has(thief)) or @positions.has(position)
}

// Whether `start` is in the dead end, no step leads out of it, and nothing in it is a win.
pub fn DeadEnd.traps(self, street: Street, start: Position) -> Bool {
  @holds(start)
    and @strays.all(thief => @keeps_astray(street, start, thief))
    and @positions.all(position => @keeps_in(street, position))
}

fn DeadEnd.keeps_astray(self, street: Street, start: Position, thief: Thief) -> Bool {
  street.ground(thief.at) != :elders
    and lucky_steps(street, start, thief).all(next => @strays.has(next))
}

fn DeadEnd.keeps_in(self, street: Street, position: Position) -> Bool {
  not rules.is_solved(street, position)
    and rules.allowed_moves(street, position)
      .all(move => rules.after_turn(street, position, move) is some(next) and @holds(next))
}

// Under a sign he might run any way, and anywhere a guardian might turn him back.
pub fn lucky_steps(street: Street, start: Position, thief: Thief) -> List<Thief> {
  if street.ground(thief.at) is :way_out | :elders { return [] }
  nobody = Position { guardians: [], signs: [], thieves: [] }
  ways = Direction.all.filter(way => way == thief.heading or start.has_sign_at(thief.at))
  ways.flat_map(way => [
    rules.moved(street, nobody, thief.facing(way)),
    thief.facing(way.opposite()),
  ])
}
