// A street as the player left it, in the form that's saved. It has no positions, so the only way
// back to one is through the rules.
import crc
import json { Json }
import ./grid { Direction }
import ./level { Layout }
import ./play { Play, every_play_can_be_resumed, positions_follow_from_moves }
import ./promises { replayed }
import ./rules { Move }
import ./run
import ./street { Position, Street }
import ./venue { StreetId }

// The first `steps` moves have been played, and the rest can be redone. So that a long game stays
// small, 0 to 3 stand for the first guardian's up, right, down and left, and 4 to 7 the second's.
pub data Bookmark { moves: List<Int>, steps: Int, checksum: u32? = none }
pub Bookmark is Json { is_saved = true }

pub fn Bookmark.new(id: StreetId, play: Play) -> Bookmark {
  moves = play.moves.map(code_of)
  Bookmark { checksum: checksum_of(id, moves, play.steps), moves, steps: play.steps }
}

// A bookmark that the rules refuse gives the street's start.
pub fn Bookmark.resume(self, layout: Layout) -> Play {
  // It's followed in full, or else not at all.
  claim result.moves.is_empty()
    or (result.steps == @steps and are_kept(@moves.map(move_of), result.moves))

  moves = without_passes(layout.street, layout.start, @moves.map(move_of)) else return Play(layout)
  Play.resumed(layout, moves, @steps) else Play(layout)
}

// The guardians once stood still for a run, and old saves and parcels have -1 for each such turn.
// That reads as a step of no guardian, which the rules refuse.
pub const pass = move_of(-1)

// The same moves, with today's run in place of any passes at their end. This is none if there's no
// run of that length.
pub fn without_passes(street: Street, start: Position, moves: [Move]) -> List<Move>? {
  claim if result is some(found) { are_kept(moves, found) }

  if moves.last() != pass { return moves }
  stepped = (moves.find_last_where(move => move != pass) else -1) + 1
  rest = try run.find(street, try rules.after_turns(street, start, moves[..stepped]))?.moves
  if stepped + rest.size == moves.size { moves[..stepped] + rest } else { none }
}

spec fn are_kept(saved: [Move], moves: [Move]) -> Bool {
  moves.size == saved.size and every i, move in saved { move == pass or moves[i] == move }
}

// Whether the street would open past its start. Making a seeded street takes a while, and the
// barber's board may ask about hundreds, so only a bookmark that's been altered, or has a pass, is
// replayed.
pub fn Bookmark.is_past_start(self, id: StreetId) -> Bool {
  if @steps <= 0 { return false }
  (@checksum == checksum_of(id, @moves, @steps) and not @moves.has(code_of(pass)))
    or (id.level() is some(level) and @resume(level.layout()).steps > 0)
}

fn checksum_of(id: StreetId, moves: List<Int>, steps: Int) -> u32 {
  crc.crc32(0, "{id.text()} {steps} {json.encode(moves)}")
}

pub fn code_of(move: Move) -> Int { 4 * move.guardian + Int(move.direction) }

pub fn move_of(code: Int) -> Move {
  Move { guardian: code.floor_div(4), direction: Direction.all[code.floor_mod(4)] }
}

// A street that's saved and read back is exactly as it was left, with all that can be undone or
// redone, however long the game.
pub proof fn a_street_comes_back_as_it_was_left(id: StreetId, play: Play) {
  claim json.try_decode<Bookmark>(json.encode(Bookmark(id, play))) is some(found)
    and if found.resume(play.layout) returns resumed { resumed == play }

  // Each move is some guardian's, so none is taken for a pass.
  prove every i, move in play.moves { 0 <= move.guardian < play.positions[i].guardians.size }

  every_play_can_be_resumed(play)
}

// Whatever a bookmark holds, each position that it gives is one that the rules lead to from the
// street's own start.
pub proof fn no_bookmark_gets_round_the_rules(
  bookmark: Bookmark,
  layout: Layout,
  play: Play,
  turn: Int,
) {
  require play == bookmark.resume(layout) and 0 <= turn < play.positions.size
  claim play.layout == layout
  claim replayed(layout.street, layout.start, play.moves[..turn]) == play.positions[turn]

  // This is so of any Play, however it was made.
  positions_follow_from_moves(play, turn)
}
