import test_tabs { css, open_tab, wait }
import ./testing/player { crier_says, go_to_street, score_shown, steps_shown, walk }

with test_tabs

test "a reload keeps the steps, and those that were undone or restarted" {
  tab = open_tab("/?street=6")
  walk(tab, "v^<")
  tab.click("Undo")
  tab.reload()
  expect steps_shown(tab) == 2 and tab.texts(css(".errand.done")) == ["The barber's clippers home"]
  expect crier_says(tab) == "Next, the thief runs right."
  tab.click("Redo")
  expect steps_shown(tab) == 3
  expect crier_says(tab) == "Next, the thief runs right and escapes."

  tab.click("Restart")
  tab.reload()
  expect steps_shown(tab) == 0
  for _ in 0..3 { tab.click("Redo") }
  tab.reload()
  expect steps_shown(tab) == 3 and tab.is_disabled("Redo")
}

test "a street opens at once, with no hint, and led by the Zangbeto that stepped last" {
  tab = open_tab("/?street=14")
  walk(tab, "2v")
  wait(1s)
  thief = tab.attribute(css(".thief"), "transform")
  for key in ["x", "h"] { tab.press(key) }
  expect tab.count(css(".hint")) == 1
  if each(true, false) {
    tab.reload()
  } else {
    go_to_street(tab, 1)
    tab.back()
  }

  expect tab.attribute(css(".thief"), "transform") == thief and tab.count(css(".hint")) == 0
  expect tab.attribute("Green Zangbeto, counterclockwise", "aria-pressed") == "true"
  tab.press("z")
  tab.reload()
  expect tab.attribute("Crimson Zangbeto, clockwise", "aria-pressed") == "true"
}

test "an escape opens as an escape" {
  walk(open_tab("/?street=1"), "><><")
  tab = open_tab("/?street=1")
  expect steps_shown(tab) == 4 and crier_says(tab).contains("He has slipped away")
}

test "two thousand steps are kept, and can all be undone" {
  set_time_limit(300s)
  tab = open_tab("/?street=8")
  walk(tab, ">>" + "v^".repeat(999))
  tab.reload()
  expect score_shown(tab).contains("2,000 steps")
  expect crier_says(tab) == "Next, the thief runs up."
  for _ in 0..1999 { tab.press("z") }
  expect steps_shown(tab) == 1
  tab.press("z")
  expect steps_shown(tab) == 0 and tab.is_disabled("Undo")
}

test "two tabs keep each other's steps, and a step that's refused spoils only its own street" {
  walk(open_tab("/?street=1"), ">>><>")
  (first, second) = (open_tab("/?street=6"), open_tab("/?street=8"))
  walk(first, "v")
  walk(second, ">>")
  expect steps_shown(open_tab("/?street=6")) == 1 and steps_shown(open_tab("/?street=8")) == 2

  saved = first.stored(:local, "street/6") else panic("it wasn't saved")
  first.store(
    :local,
    "street/6",
    each(saved.replace("[2]", "[0]"), saved.first_bytes(12), "", "[]"),
  )
  tab = open_tab("/?street=6")
  expect steps_shown(tab) == 0 and tab.is_disabled("Redo")
  go_to_street(tab, 8)
  expect steps_shown(tab) == 2
  tab.click("Streets")
  expect tab.texts(css(".entry:has(.star) .numeral")) == ["1"]
}

test "on one street the later change is kept, and neither tab moves" {
  (first, second) = (open_tab("/?street=6"), open_tab("/?street=6"))
  walk(first, "v^<")
  walk(second, "v")
  expect (steps_shown(first), steps_shown(second)) == (3, 1)
  expect steps_shown(open_tab("/?street=6")) == 1
  first.press("z")
  expect (steps_shown(first), steps_shown(second)) == (2, 1)
  go_to_street(second, 1)
  second.back()
  expect steps_shown(second) == 2
}

test "opening a street, a hint and keys that do nothing aren't changes" {
  idle = open_tab("/?street=6")
  expect idle.stored_keys(:local) == []
  walk(open_tab("/?street=6"), "v^")
  for key in ["r", "z", "y", "x", "h", "up"] { idle.press(key) }
  idle.reload()
  expect steps_shown(idle) == 2
}

test "opening a solved street changes no score" {
  tab = open_tab("/?street=1")
  walk(tab, ">>><>")
  expect tab.stored(:local, "progress") is not none
  tab.store(:local, "progress", none)
  tab.reload()
  expect tab.is_visible("Dance again") and tab.stored(:local, "progress") is none
}

test "redoing a win brings back a score that was lost" {
  tab = open_tab("/?street=1")
  walk(tab, ">>><>")
  tab.store(:local, "progress", "[")
  tab.reload()
  for key in ["z", "y"] { tab.press(key) }
  tab.click("Streets")
  expect tab.is_visible("Street 1, solved in 5 steps, par 5")
}

const unsaved_notice = "Your changes couldn't be saved on this device."

test "if the browser won't save, the player is told, and the tab still keeps the street" {
  tab = open_tab("/?street=6")
  walk(tab, "v")
  expect not tab.screen().contains(unsaved_notice)
  tab.set_storage_full(true)
  walk(tab, "^<")
  tab.press("z")
  expect steps_shown(tab) == 2 and tab.screen().contains(unsaved_notice)
  go_to_street(tab, 1)
  tab.back()
  expect steps_shown(tab) == 2 and steps_shown(open_tab("/?street=6")) == 1

  tab.set_storage_full(false)
  tab.press("y")
  expect steps_shown(open_tab("/?street=6")) == 3 and not tab.screen().contains(unsaved_notice)
}

test "another tab's later change replaces one that couldn't be saved" {
  (first, second) = (open_tab("/?street=6"), open_tab("/?street=6"))
  first.set_storage_full(true)
  walk(first, "v")
  first.set_storage_full(false)
  walk(second, "v^")
  expect steps_shown(first) == 1
  go_to_street(first, 1)
  first.back()
  expect steps_shown(first) == 2
  wait(1m)
  first.close()
  expect steps_shown(open_tab("/?street=6")) == 2
}
