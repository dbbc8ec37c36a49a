import test_tabs { BrowserTab, open_tab, wait }
import ./testing/player { go_to_street, walk }

type Ear { notes: List<Text> = [] }

Ear is Speaker {
  fn play(edit self, first_pitch: F64, _last_pitch: F64, _loudness: F64) {
    if first_pitch == 170.0 { @notes.push("drum") }
    if first_pitch == 587.0 { @notes.push("low bell") }
    if first_pitch == 880.0 { @notes.push("high bell") }
  }
}

with test_tabs, Speaker = Ear {}

fn open_with_sound(number: Int) -> BrowserTab {
  tab = open_tab("/?street={number}")
  tab.set_frame_rate(10)
  tab.click("Sound")
  tab
}

// The notes that play from the start of a deed until two seconds after it.
fn heard(deed: fn()) -> List<Text> {
  earlier = Speaker.notes.size
  deed()
  wait(2s)
  Speaker.notes[earlier..]
}

// Each step swings a sign, which rings the low bell, and the high one is for the clippers.
test "a step and a redo sound, and an undo doesn't" {
  tab = open_with_sound(6)
  expect heard(() => tab.press("down")) == ["drum", "low bell", "high bell"]
  expect heard(() => tab.press("up")) == ["drum", "low bell"]
  for _ in 0..2 { expect heard(() => tab.click("Undo")) == [] }
  expect heard(() => tab.click("Redo")) == ["drum", "low bell", "high bell"]
}

// The clippers are dropped in the first of the run's two turns, and a sign swings in the second.
test "each turn of a run sounds as it's drawn" {
  tab = open_with_sound(1)
  tab.set_frame_rate(60)
  _ = heard(() => walk(tab, ">>>"))
  earlier = Speaker.notes.size
  tab.press("f")
  wait(1200ms)
  expect Speaker.notes[earlier..] == ["drum", "high bell", "drum", "low bell"]
}

test "Restart and a hint's Go back are silent" {
  tab = open_with_sound(6)
  expect heard(() => walk(tab, "v<")).has("drum")
  tab.click("Hint")
  button = each("Restart", "Go back 1 step")
  expect heard(() => tab.click(button)) == []
}

test "a quick undo stops the bell that was to come" {
  tab = open_with_sound(6)
  tab.press("down")
  expect heard(() => tab.press("z")) == []
}

test "nothing plays with the sound off" {
  tab = open_tab("/?street=6")
  expect heard(() => tab.press("down")) == []
}

test "coming back to a street is silent" {
  tab = open_with_sound(6)
  expect heard(() => tab.press("down")).has("high bell")
  expect heard(() => go_to_street(tab, 1)) == []
  expect heard(() => tab.back()) == []
  expect heard(() => tab.reload()) == []
}

test "a solved street opens silently, and plays for its encore" {
  walk(open_tab("/?street=2"), "^><v^^")
  wait(10s)
  tab = open_with_sound(1)
  walk(tab, ">>><>")
  wait(2s)
  expect heard(() => {}).has("high bell")
  expect heard(() => tab.click("Next street")) == []
  expect heard(() => tab.click("Dance again")).has("high bell")
  expect heard(() => tab.back()) == []
  expect heard(() => tab.reload()) == []
}
