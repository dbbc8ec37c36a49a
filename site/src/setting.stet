// What's being played, where its steps come from, and where they and its wins go.
import ./bookmark { Bookmark }
import ./change { Change }
import ./journal
import ./ledger
import ./level { Layout }
import ./play { Play }
import ./progress { Score }
import ./rules { Move }
import ./venue { StreetId, Venue }
import ./workshop

// In a trial, it's the painter's draft that's played.
pub type Setting = street(Venue) | trial(Layout)

pub fn Setting.street_id(self) -> StreetId? {
  if self is :street(venue) { venue.id } else { none }
}

// The game as the player left it.
pub fn Setting.resume(self) -> Play {
  match self {
    :street(venue) => journal.read(venue.id).resume(venue.level.layout())
    :trial(layout) => Play(layout)
  }
}

// Only a real change may be kept, or it would overwrite a later one from another tab. A trial keeps
// no steps. This isn't given the Play itself, since the page would copy all of a long one.
pub fn Setting.keep_steps(self, change: Change, bookmark_for: fn(StreetId) -> Bookmark) {
  :street(venue) = self else return
  journal.write(venue.id, bookmark_for(venue.id))
  ledger.list(venue.id, venue.name)
  if change.takes_steps() { journal.set_last_street(venue.id) }
}

// A win that's redone counts only if it's missing, as when it was damaged or couldn't be saved.
pub fn Setting.keep_win(self, change: Change, moves: [Move]) {
  if change == :redone and @has_win() { return }
  match self {
    :street(venue) =>
      ledger.record(venue.id, venue.name, Score { steps: moves.size, par: venue.level.par() })
    :trial(_) => workshop.record_win(moves)
  }
}

fn Setting.has_win(self) -> Bool {
  match self {
    :street(venue) => ledger.has_score(venue.id)
    :trial(_) => workshop.easel.draft.win is not none
  }
}
