// A street as the player left it, in the form that's saved. It has no positions, so the only way
// back to one is through the rules.
import json { Json }
import ./grid { Direction }
import ./level { Level }
import ./play { Play }
import ./rules { Move }

// The first `steps` moves have been played, and the rest can be redone. So that a long game stays
// small, 0 to 3 stand for the first guardian's up, right, down and left, and 4 to 7 the second's.
pub data Bookmark { moves: List<Int>, steps: Int }
pub Bookmark is Json { is_saved = true }

pub fn Bookmark.new(play: Play) -> Bookmark {
  Bookmark { moves: play.moves.map(code_of), steps: play.steps }
}

// A bookmark that the rules refuse gives the street's start.
pub fn Bookmark.resume(self, level: Level) -> Play {
  Play.resumed(level, @moves.map(move_of), @steps) else Play(level)
}

fn code_of(move: Move) -> Int { 4 * move.guardian + Int(move.direction) }

fn move_of(code: Int) -> Move {
  Move { guardian: code.floor_div(4), direction: Direction.all[code.floor_mod(4)] }
}
