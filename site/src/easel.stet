// A draft, with all of its changes that can be undone and redone.
import extra/undo { History }
import ./draft { Draft }
import ./rules { Move }

pub type Easel { pub readonly draft: Draft, history: History<Draft> }

pub fn Easel.new(take draft: Draft) -> Easel {
  Easel { draft, history: History<Draft>.new(max_steps: Size.largest()) }
}

// A draft that differs only in its win is no change to undo.
pub fn Easel.put(edit self, take draft: Draft) {
  before = replace(edit @draft, draft)
  if before.name != @draft.name or before.plan != @draft.plan { @history.record(before) }
}

pub fn Easel.record_win(edit self, moves: [Move]) -> Bool { @draft.record_win(moves) }

pub fn Easel.can_undo(self) -> Bool { @history.can_undo() }

pub fn Easel.can_redo(self) -> Bool { @history.can_redo() }

pub fn Easel.undo(edit self) {
  left = copy @draft
  @history.undo(edit @draft)
  @carry_win_from(left)
}

pub fn Easel.redo(edit self) {
  left = copy @draft
  @history.redo(edit @draft)
  @carry_win_from(left)
}

// A draft may have been won since it was renamed, and going back past that mustn't lose the win.
fn Easel.carry_win_from(edit self, left: Draft) {
  if left.plan == @draft.plan and left.win is some(level) { _ = @record_win(level.solution) }
}
