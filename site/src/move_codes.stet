// A move as a number, which is how saves and addresses hold it: 0 to 3 stand for the first
// guardian's up, right, down and left, and 4 to 7 for the second's.
import ./grid { Direction }
import ./rules { Move }

pub fn code_of(move: Move) -> Int { 4 * move.guardian + Int(move.direction) }

// A number that's out of range gives a move that the rules refuse.
pub fn move_of(code: Int) -> Move {
  Move { guardian: code.floor_div(4), direction: Direction.all[code.floor_mod(4)] }
}
