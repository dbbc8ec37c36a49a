// The painted streets that the player has shared or stepped in, and the best score in each. None of
// this is kept with the numbered streets' scores.
import json { Json }
import ./drawer
import ./progress { Score }
import ./storage_keys

// An entry's rank is above those of all that were listed before it.
pub data Entry { name: Text, rank: Int, best: Score? = none }
Entry is Json { is_saved = true }

// An entry that can't be read counts as none.
pub fn read(code: Str) -> Entry? {
  json.try_decode<Entry>(try drawer.read(storage_keys.entry_of(code)))
}

fn write(code: Str, entry: Entry) {
  claim before drawer.write(key, _) { key.starts_with(storage_keys.painted) }

  drawer.write(storage_keys.entry_of(code), json.encode(entry))
}

// Each street's parcel and entry, newest first.
pub fn entries() -> List<(Text, Entry)> {
  var found = List<(Text, Entry)>()
  for code in drawer.names_under(storage_keys.painted_entries) {
    found.push((code, read(code) else continue))
  }

  found.sorted_by(((_, entry)) => entry.rank).reversed()
}

fn next_entry(name: Str) -> Entry { Entry { name, rank: (entries().first()?.1.rank else 0) + 1 } }

// A street that's already listed keeps its place.
pub fn add(code: Str, name: Str) {
  if read(code) is none { write(code, next_entry(name)) }
}

pub fn record(code: Str, name: Str, score: Score) {
  var entry = read(code) else next_entry(name)
  if entry.best is some(best) and best.steps <= score.steps { return }
  entry.best = score
  write(code, entry)
}

pub fn remove(code: Str) {
  claim before drawer.remove(key) { key.starts_with(storage_keys.painted) }

  drawer.remove(storage_keys.entry_of(code))
}
