// A street that someone is painting, and its win.
import ./level { Level, wins }
import ./name { Name }
import ./plan { Plan, shortest_side }
import ./rules { Move }
import ./soundness { is_sound }

pub const longest_win = 200

// The win is the level that the plan makes, with the shortest solution that's known.
pub type Draft { pub readonly name: Name, pub readonly plan: Plan, pub readonly win: Level? }
  claim if @win is some(level) {
    is_sound(@plan)
      and level.street == @plan.street()
      and level.start == @plan.start()
      and level.solution.size <= longest_win
  }

pub fn Draft.new(take name: Name, take plan: Plan) -> Draft { Draft { name, plan, win: none } }

pub const untitled: Name = "My Street"

pub fn Draft.blank() -> Draft { Draft(untitled, Plan.blank(shortest_side, shortest_side)) }

// Any change but renaming takes the win away.
pub fn Draft.changed(self, take name: Name, take plan: Plan) -> Draft {
  claim result.name == name and result.plan == plan
  claim result.win == if plan == @plan { @win } else { none }

  if plan == @plan { Draft { ..copy self, name } } else { Draft(name, plan) }
}

// Returns false if the moves don't count as a win. Of those that do, the shortest is kept.
pub fn Draft.record_win(edit self, moves: [Move]) -> Bool {
  claim @name == old @name and @plan == old @plan
  claim result
    == (moves.size <= longest_win
      and is_sound(@plan)
      and Level.verified(@plan.street(), @plan.start(), moves) is not none)
  claim if result {
    wins(@plan.street(), @plan.start(), moves)
      and moves.size <= longest_win
      and @win is some(best)
      and best.solution.size <= moves.size
      and (best.solution == moves or @win == old @win)
  } else {
    @win == old @win
  }

  claim if old @win is some(was) {
    @win is some(best) and best.solution.size <= was.solution.size
  }

  if moves.size > longest_win or not soundness.faults(@plan).is_empty() { return false }
  level = Level.verified(@plan.street(), @plan.start(), moves) else return false
  if @win is some(best) and best.par() < level.par() { return true }
  @win = level
  true
}
