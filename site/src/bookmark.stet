// A street as the player left it, in the form that's saved. It has no positions, so the only way
// back to one is through the rules.
import crc
import json { Json }
import ./grid { Direction }
import ./level { Layout }
import ./play { Play, every_play_can_be_resumed, positions_follow_from_moves }
import ./promises { replayed }
import ./rules { Move }
import ./venue { StreetId }

// The first `steps` moves have been played, and the rest can be redone. So that a long game stays
// small, 0 to 3 stand for the first guardian's up, right, down and left, and 4 to 7 the second's.
pub data Bookmark { moves: List<Int>, steps: Int, checksum: u32? = none }
pub Bookmark is Json { is_saved = true }

pub fn Bookmark.new(id: StreetId, play: Play) -> Bookmark {
  moves = play.moves.map(code_of)
  Bookmark { checksum: checksum_of(id, moves, play.steps), moves, steps: play.steps }
}

// A bookmark that the rules refuse gives the street's start.
pub fn Bookmark.resume(self, layout: Layout) -> Play {
  // It's followed in full, or else not at all.
  claim (result.moves == @moves.map(move_of) and result.steps == @steps) or result.moves.is_empty()

  Play.resumed(layout, @moves.map(move_of), @steps) else Play(layout)
}

// Whether the street would open past its start. Making a seeded street takes a while, and the
// barber's board may ask about hundreds, so only a bookmark that's been altered is replayed.
pub fn Bookmark.is_past_start(self, id: StreetId) -> Bool {
  if @steps <= 0 { return false }
  @checksum == checksum_of(id, @moves, @steps)
    or (id.level() is some(level) and @resume(level.layout()).steps > 0)
}

fn checksum_of(id: StreetId, moves: List<Int>, steps: Int) -> u32 {
  crc.crc32(0, "{id.text()} {steps} {json.encode(moves)}")
}

pub fn code_of(move: Move) -> Int { 4 * move.guardian + Int(move.direction) }

pub fn move_of(code: Int) -> Move {
  Move { guardian: code.floor_div(4), direction: Direction.all[code.floor_mod(4)] }
}

// A street that's saved and read back is exactly as it was left, with all that can be undone or
// redone, however long the game.
pub proof fn a_street_comes_back_as_it_was_left(id: StreetId, play: Play) {
  claim json.try_decode<Bookmark>(json.encode(Bookmark(id, play))) is some(found)
    and found.resume(play.layout) == play

  every_play_can_be_resumed(play)
}

// Whatever a bookmark holds, each position that it gives is one that the rules lead to from the
// street's own start.
pub proof fn no_bookmark_gets_round_the_rules(
  bookmark: Bookmark,
  layout: Layout,
  play: Play,
  turn: Int,
) {
  require play == bookmark.resume(layout) and 0 <= turn < play.positions.size
  claim play.layout == layout
  claim replayed(layout.street, layout.start, play.moves[..turn]) == play.positions[turn]

  // This is so of any Play, however it was made.
  positions_follow_from_moves(play, turn)
}
