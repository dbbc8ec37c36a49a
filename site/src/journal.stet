// Keeps each street's bookmark in the browser, and which street was stepped in last.
import json
import storage
import ./bookmark { Bookmark }
import ./drawer
import ./progress { Progress }
import ./storage_keys
import ./town { StreetNumber }
import ./venue { StreetId }

const unplayed = Bookmark { moves: [], steps: 0 }

// The painted one is none unless it's the later. The numbered one outlasts it, and is the last
// street again if that's removed.
live last_numbered = storage.slot<StreetNumber?>(storage_keys.last_numbered, none)
live last_painted = storage.slot<Text?>(storage_keys.last_painted, none)

// A bookmark that can't be read counts as none.
pub fn read(id: StreetId) -> Bookmark {
  json.try_decode<Bookmark>(drawer.read(storage_keys.steps_of(id)) else return unplayed)
    else unplayed
}

pub fn write(id: StreetId, bookmark: Bookmark) {
  claim before drawer.write(key, _) { key.starts_with(storage_keys.painted) == (id is :painted(_)) }

  drawer.write(storage_keys.steps_of(id), json.encode(bookmark))
}

pub fn forget_painted(code: Str) {
  claim before drawer.remove(key) { key.starts_with(storage_keys.painted) }

  drawer.remove(storage_keys.steps_of(:painted(code)))
  if @last_painted.value == code { @last_painted.set(none) }
}

pub fn last_street() -> StreetId? {
  if @last_painted.value is some(code) { return :painted(code) }
  :numbered(try @last_numbered.value)
}

pub fn set_last_street(id: StreetId) {
  match id {
    :numbered(number) => {
      @last_numbered.set(number)
      if @last_painted.value is not none { @last_painted.set(none) }
    }
    :painted(code) => @last_painted.set(code)
  }
}

pub fn is_past_start(id: StreetId) -> Bool { read(id).is_past_start(id) }

// The numbered streets that have never been solved, and stand past their start.
pub fn begun(achieved: Progress) -> Set<Int> {
  var found = Set<Int>()
  for name in drawer.names_under(storage_keys.numbered_steps) {
    number = StreetNumber.of(name.to_int() else continue) else continue
    if not achieved.best.has(number) and is_past_start(:numbered(number)) { found.add(number) }
  }

  found
}
