// Keeps each street's bookmark in the browser. Each has a key of its own, so neither damage to one
// nor another tab's save can touch the rest.
import json
import ./bookmark { Bookmark }
import ./town { StreetNumber }

const prefix = "street/"

const unplayed = Bookmark { moves: [], steps: 0 }

fn key_for(number: StreetNumber) -> Text { "{prefix}{number}" }

// A bookmark that can't be read counts as none.
pub fn read(number: StreetNumber) -> Bookmark {
  text = Storage.get(:local, key_for(number)) else return unplayed
  json.try_decode<Bookmark>(text) else unplayed
}

pub fn write(number: StreetNumber, bookmark: Bookmark) {
  _ = Storage.set(:local, key_for(number), json.encode(bookmark))
}
