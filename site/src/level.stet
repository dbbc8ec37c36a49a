// A level is a street that is known to have a solution.
import ./promises { all_are_home, guardians_are_apart, nobody_touches, replayed }
import ./rules { Move }
import ./street { Position, Street }

pub fn wins(street: Street, start: Position, moves: [Move]) -> Bool {
  // The claims on levels and hints share this with their checks, so it's held to the words here.
  claim result == (replayed(street, start, moves) is some(last) and all_are_home(street, last))

  rules.after_turns(street, start, moves) is some(end) and rules.is_solved(street, end)
}

// All that it takes to play. Unlike a level, it may have no solution.
pub type Layout { pub readonly street: Street, pub readonly start: Position }
  claim nobody_touches(@start) and guardians_are_apart(@start)

// This is none if a guardian shares its square with anyone.
pub fn Layout.of(take street: Street, take start: Position) -> Layout? {
  if is_crowded(start) { none } else { Layout { street, start } }
}

// Other files can't build one of these, so every level that the page shows has passed these checks.
pub type Level {
  pub readonly street: Street,
  pub readonly start: Position,
  pub readonly solution: List<Move>,
}
  claim wins(@street, @start, @solution)
  claim nobody_touches(@start) and guardians_are_apart(@start)
  // There's something to solve: a thief, something in each sack, and a step to take.
  claim has_been_robbed(@start) and @solution.size > 0

spec fn has_been_robbed(start: Position) -> Bool {
  start.thieves.size > 0 and every thief in start.thieves { thief.sack.size > 0 }
}

pub fn Level.verified(
  take street: Street,
  take start: Position,
  take solution: List<Move>,
) -> Level? {
  if start.thieves.is_empty() or start.thieves.any(thief => thief.sack.is_empty()) { return none }
  if is_crowded(start) or not wins(street, start, solution) { return none }
  Level { street, start, solution }
}

// Whether a guardian shares its square with anyone.
fn is_crowded(start: Position) -> Bool {
  claim result == not (nobody_touches(start) and guardians_are_apart(start))

  for i, guardian in start.guardians {
    if start.has_thief_at(guardian.at) { return true }
    if start.guardians[..i].any(earlier => earlier.at == guardian.at) { return true }
  }

  false
}

pub fn Level.layout(self) -> Layout { Layout { street: @street, start: @start } }

// The number of steps to match.
pub fn Level.par(self) -> Int { @solution.size }

// The same promise in a player's words, without leaning on `rules.is_solved`.
pub proof fn every_thief_can_be_brought_home(level: Level) {
  claim rules.after_turns(level.street, level.start, level.solution) is some(end)
    and end.thieves.size == level.start.thieves.size
    and every thief in end.thieves {
      level.street.ground(thief.at) == :elders and thief.sack.size == 0
    }
}

// A check that refused everything would keep Level's claims too.
pub proof fn no_good_level_is_refused(street: Street, start: Position, solution: List<Move>) {
  require has_been_robbed(start) and nobody_touches(start) and guardians_are_apart(start)
  require wins(street, start, solution)
  claim Level.verified(street, start, solution) is some(level)
    and (level.street, level.start, level.solution) == (street, start, solution)
}
