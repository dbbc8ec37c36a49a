// Keeps each street's bookmark in the browser. Each has a key of its own, so neither damage to one
// nor another tab's save can touch the rest.
import json
import storage
import ./bookmark { Bookmark }
import ./progress { Progress }
import ./town { StreetNumber }

pub const prefix = "street/"

const unplayed = Bookmark { moves: [], steps: 0 }

// `stored` is what the browser held instead. If that changes, another tab has made a later change.
data Spare { bookmark: Bookmark, stored: Text? }

// Once a street has failed to save, its bookmark is also kept here, so that this tab at least can
// come back to it.
var spares = Map<StreetNumber, Spare>()

fn key_for(number: StreetNumber) -> Text { "{prefix}{number}" }

fn number_in(key: Str) -> StreetNumber? {
  StreetNumber.of(try (try key.strip_prefix(prefix)).to_int())
}

// A bookmark that can't be read counts as none.
pub fn read(number: StreetNumber) -> Bookmark {
  stored = Storage.get(:local, key_for(number))
  if @spares.get(number) is some(spare) and spare.stored == stored { return spare.bookmark }
  json.try_decode<Bookmark>(stored else return unplayed) else unplayed
}

pub fn write(number: StreetNumber, bookmark: Bookmark) {
  is_saved = Storage.set(:local, key_for(number), json.encode(bookmark))
  if not is_saved or @spares.has(number) {
    @spares[number] = Spare { bookmark, stored: Storage.get(:local, key_for(number)) }
  }
}

// The streets that have never been solved, and stand past their start.
pub fn begun(achieved: Progress) -> Set<Int> {
  var found = Set<Int>()
  for number in Storage.keys(:local).filter_map(key => number_in(key)) + @spares.keys() {
    if not achieved.best.has(number) and read(number).is_past_start(number) { found.add(number) }
  }

  found
}

// This draws nothing. It saves each spare through a slot, which puts up the same notice as the
// scores' slot does, and takes it down once a save works.
pub view Retries() {
  for number, spare in @spares key number { <Retry number={number} bookmark={spare.bookmark}/> }
}

view Retry(number: StreetNumber, bookmark: Bookmark) {
  live slot = storage.slot(key_for(number), unplayed)

  task save {
    restart on bookmark

    @slot.set(bookmark)
  }
}
