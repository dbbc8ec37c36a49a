// Keeps each street's bookmark in the browser.
import json
import ./bookmark { Bookmark }
import ./drawer
import ./progress { Progress }
import ./town { StreetNumber }

pub const prefix = "street/"

const unplayed = Bookmark { moves: [], steps: 0 }

fn key_for(number: StreetNumber) -> Text { "{prefix}{number}" }

// A bookmark that can't be read counts as none.
pub fn read(number: StreetNumber) -> Bookmark {
  json.try_decode<Bookmark>(drawer.read(key_for(number)) else return unplayed) else unplayed
}

pub fn write(number: StreetNumber, bookmark: Bookmark) {
  drawer.write(key_for(number), json.encode(bookmark))
}

// The streets that have never been solved, and stand past their start.
pub fn begun(achieved: Progress) -> Set<Int> {
  var found = Set<Int>()
  for name in drawer.names_under(prefix) {
    number = StreetNumber.of(name.to_int() else continue) else continue
    if not achieved.best.has(number) and read(number).is_past_start(number) { found.add(number) }
  }

  found
}
