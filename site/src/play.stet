// One attempt at a street, with every position that it has been through, so that undo has no limit.
import ./level { Layout }
import ./promises {
  all_are_home, only_one_has_stepped, goes_as_shown, guardians_are_apart, nobody_touches, replayed,
}
import ./rules { Move, Outcome }
import ./run { Run, a_run_starts_as_shown, all_home_after, are_left_alone }
import ./street { Position }

// The first `steps` moves have been played. Any after those were undone, and can be redone.
pub type Play {
  pub readonly layout: Layout,
  pub readonly moves: List<Move>,
  pub readonly positions: List<Position>,
  pub readonly steps: Int,
}
  claim 0 <= @steps <= @moves.size and @positions.size == @moves.size + 1
  claim @positions[0] == @layout.start
  claim every i, move in @moves {
    rules.after_turn(@layout.street, @positions[i], move) == some(@positions[i + 1])
  }
  // Nobody ever shares a square with a guardian, whatever the player does.
  claim every position in @positions { nobody_touches(position) and guardians_are_apart(position) }

pub fn Play.new(take layout: Layout) -> Play {
  Play { positions: [layout.start], layout, moves: [], steps: 0 }
}

// The play that has these moves, of which all but the first `steps` have been undone. This is none
// if the rules refuse any of them.
pub fn Play.resumed(take layout: Layout, take moves: List<Move>, steps: Int) -> Play? {
  claim if result is some(play) {
    (play.layout, play.moves, play.steps) == (layout, moves, steps)
      and every i, position in play.positions {
        replayed(layout.street, layout.start, moves[..i]) == position
      }
  } else {
    not 0 <= steps <= moves.size
      or any i in 0..=moves.size { replayed(layout.street, layout.start, moves[..i]) is none }
  }

  if not 0 <= steps <= moves.size { return none }
  var positions: List<Position> = [layout.start]
  for i, move in moves {
    positions.push(try rules.after_turn(layout.street, positions[i], move))
  }

  Play { layout, moves, positions, steps }
}

pub fn Play.position(self) -> read Position { @positions[@steps] }

pub fn Play.outcome(self) -> Outcome { rules.outcome(@layout.street, @position()) }

pub fn Play.is_solved(self) -> Bool { rules.is_solved(@layout.street, @position()) }

// Returns false if the rules don't allow the move.
pub fn Play.step(edit self, move: Move) -> Bool {
  claim result == (rules.after_turn(@layout.street, old @position(), move) is not none)
  claim if result {
    @steps == old @steps + 1 and @moves[old @steps] == move
  } else {
    identical(self, old self)
  }

  // Nothing that came before is forgotten, however long the game.
  claim every i in 0..=old @steps { @positions[i] == (old @positions)[i] }

  next = rules.after_turn(@layout.street, @position(), move) else return false
  @moves.truncate(@steps)
  @positions.truncate(@steps + 1)
  @moves.push(move)
  @positions.push(next)
  @steps += 1
  true
}

pub fn Play.offered_run(self) -> Run? { run.find(@layout.street, @position()) }

// Takes the steps of the run that's on offer. Returns false, and takes none, if there isn't one.
pub fn Play.let_run(edit self) -> Bool {
  spec street = old @layout.street
  spec here = old @position()
  spec taken = old @steps
  claim result == (old @offered_run() is not none)
  claim if result { all_are_home(street, @position()) } else { identical(self, old self) }

  // It adds exactly as many steps as the last thief needs, and leaves none to redo.
  claim if result {
    @steps > taken
      and all_home_after(street, here, @steps - taken)
      and (every fewer in 0..@steps - taken { not all_home_after(street, here, fewer) })
      and @steps == @moves.size
  }

  // Each thief goes the very way that he would have, and nothing that came before is forgotten.
  claim every turn in taken..=@steps {
    are_left_alone(street, here, turn - taken, @positions[turn])
  }

  claim every turn in 0..=taken { @positions[turn] == (old @positions)[turn] }
  claim @layout == old @layout and @moves[..taken] == (old @moves)[..taken]

  // The thieves' next step, as it was shown, is the one that they take.
  claim if result { goes_as_shown(street, here, @positions[taken + 1]) }

  offer = @offered_run() else return false
  proof a_run_starts_as_shown(street, here, offer.moves[0], offer.positions[1])
  prove every fewer in 0..offer.moves.size { not all_home_after(street, here, fewer) } by {
    prove not all_are_home(street, offer.positions[fewer])
  }

  for turn, move in offer.moves {
    invariant @steps == taken + turn and (turn == 0 or @steps == @moves.size)
    invariant every i in taken..=@steps { @positions[i] == offer.positions[i - taken] }

    _ = @step(move)
  }

  true
}

pub fn Play.undo(edit self) {
  claim @steps == max(old @steps - 1, 0) and @positions == old @positions

  if @steps > 0 { @steps -= 1 }
}

pub fn Play.can_redo(self) -> Bool { @steps < @moves.size }

pub fn Play.redo(edit self) {
  claim @steps == min(old @steps + 1, @moves.size) and @positions == old @positions

  if @can_redo() { @steps += 1 }
}

// This undoes every step, so a restart by mistake can be redone.
pub fn Play.restart(edit self) {
  claim @steps == 0 and @position() == @layout.start and @positions == old @positions

  @steps = 0
}

// There's no passing, whether a turn was taken by hand, in a run or from a save.
pub proof fn no_turn_is_a_pass(play: Play, turn: Int) {
  require 0 <= turn < play.moves.size
  claim only_one_has_stepped(
    play.moves[turn].guardian,
    play.positions[turn],
    play.positions[turn + 1],
  )
}

// No guardian meets a thief halfway through a turn, when it has stepped and he hasn't.
pub proof fn nobody_is_ever_struck(play: Play, turn: Int) {
  require 0 <= turn < play.moves.size
  claim every guardian in play.positions[turn + 1].guardians {
    every thief in play.positions[turn].thieves { guardian.at != thief.at }
  }
}

// The dance goes through all of a solved street's positions, so none may be one that was undone.
pub proof fn nothing_follows_the_end(play: Play) {
  require play.outcome() == :solved
  claim play.positions.size == play.steps + 1
}

pub proof fn positions_follow_from_moves(play: Play, turn: Int) {
  require 0 <= turn <= play.moves.size
  claim replayed(play.layout.street, play.layout.start, play.moves[..turn]) == play.positions[turn]

  if turn > 0 { positions_follow_from_moves(play, turn - 1) }
}

pub proof fn every_play_can_be_resumed(play: Play) {
  claim Play.resumed(play.layout, play.moves, play.steps) == play

  prove every turn in 0..=play.moves.size {
    replayed(play.layout.street, play.layout.start, play.moves[..turn]) == play.positions[turn]
  } by {
    // A replay meets the same positions that the player did, so no move is refused.
    positions_follow_from_moves(play, turn)
  }
}
