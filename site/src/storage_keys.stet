// Every key that the browser keeps something under. Players' browsers hold these, so none of them
// can change.
import ./venue { StreetId }

pub const sound = "sound"
pub const draft = "draft"
pub const numbered_scores = "progress"
pub const last_numbered = "last-street"
pub const last_painted = "last-painted"

// A street's number follows this.
pub const numbered_steps = "street/"

// Whatever is kept of a painted street has a key that begins with this, and ends with its parcel.
pub const painted = "painted"
pub const painted_entries = "{painted}/"
const painted_steps = "{painted}-steps/"

pub fn steps_of(id: StreetId) -> Text {
  match id {
    :numbered(number) => "{numbered_steps}{number}"
    :painted(code) => "{painted_steps}{code}"
  }
}

pub fn entry_of(code: Str) -> Text { "{painted_entries}{code}" }

// So what's done under a painted street's keys can't touch a numbered street's steps or score.
pub proof fn no_numbered_key_looks_painted(id: StreetId) {
  claim not numbered_scores.starts_with(painted)
  claim steps_of(id).starts_with(painted) == (id is :painted(_))
}
