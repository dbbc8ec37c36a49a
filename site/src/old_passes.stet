// The guardians once stood still for a run, and saves and parcels from then hold a pass for each
// such turn. Any that has a pass is handed to this file, which gives it today's run instead.
import ./draft { Draft }
import ./level { Layout }
import ./move_codes { move_of }
import ./name { Name }
import ./plan { Plan }
import ./play { Play }
import ./rules { Move }
import ./run
import ./soundness
import ./street { Position, Street }

pub const pass_code = -1

pub fn are_in(codes: [Int]) -> Bool { codes.has(pass_code) }

// The game that an old save stands for, or none if its steps are refused.
pub fn resume(layout: Layout, codes: [Int], steps: Int) -> Play? {
  claim if result is some(play) { play.steps == steps and are_kept(codes, play.moves) }

  Play.resumed(layout, try with_a_run(layout.street, layout.start, codes), steps)
}

// The draft that an old parcel stands for. If its steps are refused, it loses only its win.
pub fn draft_of(take name: Name, take plan: Plan, codes: [Int]) -> Draft {
  var found = Draft(name, plan)

  // An unsound plan could have any number of guardians to search through.
  if soundness.faults(found.plan).is_empty()
      and with_a_run(found.plan.street(), found.plan.start(), codes) is some(moves) {
    _ = found.record_win(moves)
  }

  found
}

// The steps before the first pass, and then the run that's offered there. This is none if a step
// follows a pass, or there's no run of that length.
fn with_a_run(street: Street, start: Position, codes: [Int]) -> List<Move>? {
  claim if result is some(moves) { are_kept(codes, moves) }

  stepped = try codes.find(pass_code)
  if codes[stepped..].any(code => code != pass_code) { return none }
  by_hand = codes[..stepped].map(move_of)
  rest = try run.find(street, try rules.after_turns(street, start, by_hand))?.moves
  if stepped + rest.size == codes.size { by_hand + rest } else { none }
}

// There's a move for each code, and it's the one that was saved, unless that was a pass.
pub spec fn are_kept(codes: [Int], moves: [Move]) -> Bool {
  moves.size == codes.size
    and every i, code in codes { code == pass_code or moves[i] == move_of(code) }
}
