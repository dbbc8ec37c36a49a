import test_tabs { css, open_tab, wait }
import ./testing/painter { finding_shown, open_copy, standing_shown }
import ./testing/player { crier_says, score_shown, steps_shown, verdict_shown, walk }
import ./testing/samples
import ./town

with test_tabs

const unwon = "This street is sound. It can be shared once it's been won."

test "a trial shows the thief's next step and has undo, but no hints, par or saved steps" {
  tab = open_copy(1)
  tab.click("Try it")
  expect crier_says(tab) == "Next, the thief runs right."
  walk(tab, "><><")
  expect crier_says(tab).contains("He has slipped away")
  for key in ["z", "h"] { tab.press(key) }
  expect score_shown(tab) == "3 steps" and tab.count(css(".hint")) == 0
  expect not tab.is_visible("Hint") and tab.stored_keys(:local) == ["draft"]
  tab.click("Paint")
  expect standing_shown(tab) == unwon
}

test "the shortest win is kept, and the street that was copied isn't touched" {
  tab = open_copy(2)
  for (route, verdict, best) in [
    ("^><><v^", "That wins in 7 steps. Your street can be shared.", 7),
    ("^><v^^", "That wins in 6 steps. Your street can be shared.", 6),
    ("^><><v^", "That wins in 7 steps. The shorter way, of 6, is kept.", 6),
  ] {
    tab.click("Try it")
    walk(tab, route)
    for key in ["z", "y"] { tab.press(key) }
    player.see_home(tab)
    expect verdict_shown(tab) == verdict
    tab.click("Back to the workshop")
    expect standing_shown(tab) == "This street has been won in {best} steps, and can be shared."
  }

  expect tab.stored_keys(:local) == ["draft"]
  tab.click("Back to the street")
  expect score_shown(tab) == "0 steps · par 6"
}

test "a win of over 200 steps doesn't count, and the painter is told" {
  set_time_limit(120s)
  tab = open_copy(8)
  tab.click("Try it")
  player.walk_home(tab, samples.win_in_201)
  expect verdict_shown(tab) == "That took 201 steps. A win of over 200 doesn't count."
  tab.click("Back to the workshop")
  expect standing_shown(tab) == unwon
  tab.click("Try it")
  walk(tab, samples.win_in_200)
  tab.back()
  expect standing_shown(tab) == "This street has been won in 200 steps, and can be shared."
}

test "a win doesn't count for a draft that another tab has changed meanwhile" {
  tab = open_copy(1)
  tab.click("Try it")
  walk(tab, ">>")
  painter.paint(painter.open_workshop(1), "Eraser", 6, 3)
  player.walk_home(tab, "><>")
  expect verdict_shown(tab) == "That wins, but the draft has since been changed in another tab."
  tab.click("Back to the workshop")
  expect standing_shown(tab) == unwon
}

test "an unsound draft can't be tried, even by its address" {
  tab = open_tab("/?street=1&workshop=try")
  expect tab.count(css(".board")) == 0 and tab.is_disabled("Try it")
}

test "a trial starts again after a reload, and its dance stops when it's left" {
  tab = open_copy(1)
  tab.click("Try it")
  walk(tab, ">>")
  tab.reload()
  expect steps_shown(tab) == 0
  walk(tab, ">>><>")
  wait(3s)
  expect tab.count(css(".ribbon")) == 1
  tab.click("Back to the workshop")
  tab.click("Back to the street")
  expect tab.count(css(".ribbon")) == 0
}

test "a search's finding is shown until the draft changes" {
  tab = open_copy(1)
  tab.click("Find a way home")
  expect finding_shown(tab) == "There's a way home, and it's par 5."
  painter.paint(tab, "Eraser", 6, 3)
  expect tab.count(css(".finding")) == 0 and standing_shown(tab) == unwon
}

test "a trial leaves the copied street's steps alone, and isn't where the player last stepped" {
  tab = open_tab("/?street=8")
  walk(tab, ">>v")
  tab.press("z")
  player.go_to_street(tab, 4)
  walk(tab, ">")
  player.go_to_street(tab, 8)
  for button in ["Paint a street", "Copy {town.designs[7].name}", "Try it"] { tab.click(button) }
  expect steps_shown(tab) == 0
  walk(tab, ">>v^")
  expect steps_shown(tab) == 4
  for button in ["Restart", "Paint", "Back to the street"] { tab.click(button) }
  expect steps_shown(tab) == 2
  tab.click("Redo")
  expect steps_shown(tab) == 3 and tab.is_disabled("Redo")
  expect open_tab("/").address() == "/?street=4"
}
