// The one search that a painted street gets.
import ./dead_end { cannot_be_won }
import ./level { Level }
import ./solver
import ./street { Position, Street }

pub type Verdict = shortest(Level) | hopeless | not_found

pub fn search(street: Street, start: Position) -> Verdict {
  claim if result == :hopeless { cannot_be_won(street, start) }
  claim if result is :shortest(level) { level.street == street and level.start == start }

  finding = solver.search(street, start, solver.page_limits)
  if finding is :solution(moves) and Level.verified(street, start, moves) is some(level) {
    return :shortest(level)
  }

  if finding.rules_out_a_win(street, start) { :hopeless } else { :not_found }
}

// The same street, with the fewest steps for its par. This is none if the search can't find
// them.
pub fn at_fewest(level: Level) -> Level? {
  claim if result is some(found) { found.street == level.street and found.start == level.start }

  if search(level.street, level.start) is :shortest(found) { found } else { none }
}
