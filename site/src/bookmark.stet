// A street as the player left it, in the form that's saved. It has no positions, so the only way
// back to one is through the rules.
import crc
import json { Json }
import ./level { Layout }
import ./move_codes { code_of, move_of }
import ./old_passes { are_kept }
import ./play { Play, every_play_can_be_resumed, positions_follow_from_moves }
import ./promises { replayed }
import ./venue { StreetId }

// The first `steps` moves have been played, and the rest can be redone. They're kept as their
// codes, so that a long game stays small.
pub data Bookmark { moves: List<Int>, steps: Int, checksum: u32? = none }
pub Bookmark is Json { is_saved = true }

pub fn Bookmark.new(id: StreetId, play: Play) -> Bookmark {
  moves = play.moves.map(code_of)
  Bookmark { checksum: checksum_of(id, moves, play.steps), moves, steps: play.steps }
}

// A bookmark that the rules refuse gives the street's start.
pub fn Bookmark.resume(self, layout: Layout) -> Play {
  // It's followed in full, or else not at all.
  claim result.moves.is_empty() or (result.steps == @steps and are_kept(@moves, result.moves))

  if old_passes.are_in(@moves) {
    return old_passes.resume(layout, @moves, @steps) else Play(layout)
  }

  @replay(layout)
}

fn Bookmark.replay(self, layout: Layout) -> Play {
  Play.resumed(layout, @moves.map(move_of), @steps) else Play(layout)
}

// Whether the street would open past its start. Making a seeded street takes a while, and the
// barber's board may ask about hundreds, so only a bookmark that's been altered, or has a pass, is
// replayed.
pub fn Bookmark.is_past_start(self, id: StreetId) -> Bool {
  if @steps <= 0 { return false }
  (@checksum == checksum_of(id, @moves, @steps) and not old_passes.are_in(@moves))
    or (id.level() is some(level) and @resume(level.layout()).steps > 0)
}

fn checksum_of(id: StreetId, moves: List<Int>, steps: Int) -> u32 {
  crc.crc32(0, "{id.text()} {steps} {json.encode(moves)}")
}

// A street that's saved and read back is exactly as it was left, with all that can be undone or
// redone, however long the game. No save of today's has a pass, so `resume` has only to replay it.
pub proof fn a_street_comes_back_as_it_was_left(id: StreetId, play: Play) {
  claim json.try_decode<Bookmark>(json.encode(Bookmark(id, play))) is some(found)
    and not old_passes.are_in(found.moves)
    and found.replay(play.layout) == play
    and if found.resume(play.layout) returns resumed { resumed == play }

  // Each move is some guardian's, so none is taken for a pass.
  prove every i, move in play.moves { 0 <= move.guardian < play.positions[i].guardians.size }

  every_play_can_be_resumed(play)
}

// Whatever a bookmark holds, each position that it gives is one that the rules lead to from the
// street's own start.
pub proof fn no_bookmark_gets_round_the_rules(
  bookmark: Bookmark,
  layout: Layout,
  play: Play,
  turn: Int,
) {
  require play == bookmark.resume(layout) and 0 <= turn < play.positions.size
  claim play.layout == layout
  claim replayed(layout.street, layout.start, play.moves[..turn]) == play.positions[turn]

  // This is so of any Play, however it was made.
  positions_follow_from_moves(play, turn)
}
