// Keeps texts in the browser, each under a key of its own, so that neither damage to one nor
// another tab's save can touch the rest.
import storage

// `stored` is what the browser held instead. If that changes, another tab has made a later change.
data Spare { text: Text, stored: Text? }

// Once a text has failed to save, it's also kept here, so that this tab at least can come back to
// it.
var spares = Map<Text, Spare>()

pub fn read(key: Str) -> Text? {
  stored = Storage.get(:local, key)
  if @spares.get(key) is some(spare) and spare.stored == stored { spare.text } else { stored }
}

pub fn write(key: Str, text: Str) {
  is_saved = Storage.set(:local, key, text)
  if not is_saved or @spares.has(key) {
    @spares[key] = Spare { text, stored: Storage.get(:local, key) }
  }
}

pub fn remove(key: Str) {
  _ = Storage.set(:local, key, none)
  _ = @spares.swap_remove(key)
}

// What follows the prefix, in each key that has it.
pub fn names_under(prefix: Str) -> Set<Text> {
  var names = Set<Text>()
  for key in Storage.keys(:local) + @spares.keys() {
    names.add(key.strip_prefix(prefix) else continue)
  }

  names
}

// This draws nothing. It saves each spare through a slot, which puts up the same notice as the
// scores' slot does, and takes it down once a save works.
pub view Retries() {
  for name, spare in @spares key name { <Retry name={name} text={spare.text}/> }
}

view Retry(name: Str, text: Str) {
  live slot = storage.slot<Text>(name, "", from_text: read_as_is, to_text: write_as_is)

  task save {
    restart on text

    @slot.set(text)
  }
}

fn read_as_is(text: Str) -> Text? { text }

fn write_as_is(text: Text) -> Text { text }
