// Keeps each street's bookmark in the browser.
import json
import ./bookmark { Bookmark }
import ./drawer
import ./progress { Progress }
import ./town { StreetNumber }
import ./venue { StreetId }

pub const prefix = "street/"

const unplayed = Bookmark { moves: [], steps: 0 }

fn key_for(id: StreetId) -> Text {
  match id {
    :numbered(number) => "{prefix}{number}"
    :painted(code) => "painted-steps/{code}"
  }
}

// A bookmark that can't be read counts as none.
pub fn read(id: StreetId) -> Bookmark {
  json.try_decode<Bookmark>(drawer.read(key_for(id)) else return unplayed) else unplayed
}

pub fn write(id: StreetId, bookmark: Bookmark) {
  claim before drawer.write(key, _) { key.starts_with("painted") == (id is :painted(_)) }

  drawer.write(key_for(id), json.encode(bookmark))
}

pub fn forget_painted(code: Str) {
  claim before drawer.remove(key) { key.starts_with("painted") }

  drawer.remove(key_for(:painted(code)))
}

pub fn is_past_start(id: StreetId) -> Bool { read(id).is_past_start(id) }

// The numbered streets that have never been solved, and stand past their start.
pub fn begun(achieved: Progress) -> Set<Int> {
  var found = Set<Int>()
  for name in drawer.names_under(prefix) {
    number = StreetNumber.of(name.to_int() else continue) else continue
    if not achieved.best.has(number) and is_past_start(:numbered(number)) { found.add(number) }
  }

  found
}
