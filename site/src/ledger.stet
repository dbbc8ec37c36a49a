// How the player has done in each street, to be asked by its StreetId. The numbered streets' best
// scores are saved together, and each painted one's in its entry in the gallery.
import storage
import ./gallery { Entry }
import ./journal
import ./progress { Progress, Score }
import ./storage_keys
import ./venue { StreetId }

live saved = storage.slot(storage_keys.numbered_scores, Progress {})

// This is of the numbered streets alone.
pub live achieved = @saved.value

pub fn has_score(id: StreetId) -> Bool {
  match id {
    :numbered(number) => @achieved.best.has(number)
    :painted(code) => gallery.read(code)?.best is not none
  }
}

// The score is kept unless there's a better one.
pub fn record(id: StreetId, name: Str, score: Score) {
  match id {
    :numbered(number) => @saved.change(it => it.record(number, score))
    :painted(code) => gallery.record(code, name, score)
  }
}

// Makes sure that a street is on the barber's board, as each numbered one always is.
pub fn list(id: StreetId, name: Str) {
  if id is :painted(code) { gallery.add(code, name) }
}

// Every street's standing, for a view, which can't read the browser's storage as it draws. This
// reads it when the view appears, and again when another tab changes it.
pub helper standings() {
  var begun_numbers = journal.begun(@achieved)
  var entries = Map.of(gallery.entries(), it => it)
  var begun_codes = painted_and_begun(@entries)

  live numbered_elsewhere = storage.watch(
    storage_keys.numbered_steps,
    on.outside_change: @begun_numbers = journal.begun(@achieved),
  )

  live painted_elsewhere = storage.watch(storage_keys.painted, on.outside_change: read_painted())

  pub live seeded = @achieved.seeded_to_list(@begun_numbers)

  // Each one's parcel and name, newest first.
  pub live painted = @entries.map((code, entry) => (code, entry.name))

  pub fn best(id: StreetId) -> Score? {
    match id {
      :numbered(number) => @achieved.best.get(number)
      :painted(code) => @entries.get(code)?.best
    }
  }

  pub fn is_begun(id: StreetId) -> Bool {
    match id {
      :numbered(number) => @begun_numbers.has(number)
      :painted(code) => @begun_codes.has(code)
    }
  }

  // Takes a painted street off the board, with its steps and its score.
  pub fn remove(code: Str) {
    gallery.remove(code)
    journal.forget_painted(code)
    read_painted()
  }

  fn read_painted() {
    @entries = Map.of(gallery.entries(), it => it)
    @begun_codes = painted_and_begun(@entries)
  }
}

fn painted_and_begun(entries: Map<Text, Entry>) -> Set<Text> {
  var found = Set<Text>()
  for code, entry in entries {
    if entry.best is none and journal.is_past_start(:painted(code)) { found.add(code) }
  }

  found
}
