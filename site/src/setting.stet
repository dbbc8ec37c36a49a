// What's being played, where its steps come from, and where they and its wins go.
import ./bookmark { Bookmark }
import ./change { Change }
import ./journal
import ./ledger
import ./level { Layout }
import ./play { Play }
import ./progress { Score }
import ./venue { StreetId, Venue }
import ./workshop

// In a trial, it's the painter's draft that's played.
pub type Setting = street(Venue) | trial(Layout)

pub fn Setting.street_id(self) -> StreetId? {
  if self is :street(venue) { venue.id } else { none }
}

// The game as the player left it.
pub fn Setting.resume(self) -> Play {
  match self {
    :street(venue) => journal.read(venue.id).resume(venue.level.layout())
    :trial(layout) => Play(layout)
  }
}

// Only a real change may be kept, or it would overwrite a later one from another tab.
pub fn Setting.keep(self, play: Play, change: Change) {
  // A win that's redone counts only if it's missing, as when it was damaged or couldn't be saved.
  is_new_win = play.is_solved() and (change.takes_steps() or not @has_win())

  match self {
    :street(venue) => {
      if is_new_win {
        ledger.record(venue.id, venue.name, Score { steps: play.steps, par: venue.level.par() })
      }

      journal.write(venue.id, Bookmark(venue.id, play))
      ledger.list(venue.id, venue.name)
      if change.takes_steps() { journal.set_last_street(venue.id) }
    }
    :trial(_) => if is_new_win { workshop.record_win(play.moves) }
  }
}

fn Setting.has_win(self) -> Bool {
  match self {
    :street(venue) => ledger.has_score(venue.id)
    :trial(_) => workshop.easel.draft.win is not none
  }
}
