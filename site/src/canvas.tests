import test_tabs { css, open_tab }
import ./testing/painter { on_square, open_workshop, paint, square }
import ./testing/player

with test_tabs

test "a square is painted, drawn, read out and removed" {
  tab = open_workshop(1)
  expect tab.count(css("[role=gridcell]")) == 25 and tab.stored_keys(:local) == []
  expect (on_square(tab, 1, 1), on_square(tab, 2, 2)) == ("House", "Road")
  paint(tab, "Sign", 4, 3)
  for control in ["Point up", "Blue pole"] { tab.click(control) }
  expect on_square(tab, 4, 3) == "Sign pointing up, with the blue pole, on road"
  drawn = ".canvas [transform='translate(350.0 250.0)'] [transform='rotate(-90)'] .pole-2"
  expect tab.count(css(drawn)) == 1
  tab.click("Remove")
  expect on_square(tab, 4, 3) == "Road" and tab.count(css(drawn)) == 0
}

test "the thief in blue is drawn in blue, even with no thief in white" {
  tab = open_workshop(1)
  paint(tab, "Thief in blue", 2, 2)
  for control in ["Carry the phone", "Turn"] { tab.click(control) }
  expect tab.texts(css(".chosen"))
    == ["Column 2, row 2: Thief in blue, heading down with the phone, on road"]
  expect (tab.count(css(".canvas .outfit-1 .loot")), tab.count(css(".canvas .outfit-0"))) == (1, 0)
}

test "the keys move over the squares and stop at the edge, and none of them plays the street" {
  tab = open_workshop(1)
  tab.click("Sign")
  tab.focus(square(2, 2))
  for key in ["up", "up", "right", "down", "enter", "shift+left", "t", "h", "r"] { tab.press(key) }
  expect tab.is_focused(square(3, 2)) and on_square(tab, 3, 2) == "Sign pointing up, on road"
  for (key, shown) in [("delete", "Road"), ("z", "Sign pointing up, on road"), ("y", "Road")] {
    tab.press(key)
    expect on_square(tab, 3, 2) == shown
  }

  tab.click("Back to the street")
  expect player.steps_shown(tab) == 0 and tab.stored_keys(:local) == ["draft"]
}

test "the draft outlasts a reload, and one that's unreadable opens blank" {
  tab = open_workshop(1)
  paint(tab, "Water", 3, 3)
  tab.reload()
  expect on_square(tab, 3, 3) == "Water"
  saved = tab.stored(:local, "draft") else panic("it wasn't saved")
  tab.store(:local, "draft", each("[", "7", saved.replace("0505", "0506")))
  tab.reload()
  expect on_square(tab, 3, 3) == "Road" and tab.count(css("[role=gridcell]")) == 25
}

test "two tabs paint the one draft, and each can undo what the other did" {
  (first, second) = (open_workshop(1), open_workshop(2))
  paint(first, "Tree", 2, 2)
  paint(second, "Water", 3, 3)
  expect (on_square(first, 2, 2), on_square(first, 3, 3)) == ("Tree", "Water")
  first.click("Undo")
  expect (on_square(second, 2, 2), on_square(second, 3, 3)) == ("Tree", "Road")
  first.click("Redo")
  expect on_square(second, 3, 3) == "Water"
}

test "the workshop opens from an address with no street, and from a damaged one" {
  tab = open_tab(each("/?workshop=paint", "/?painted=00"))
  if tab.is_visible("Paint a street") { tab.click("Paint a street") }
  expect on_square(tab, 1, 1) == "House"
  tab.click("Back to the street")
  expect tab.address() == "/?street=1"
}

test "if the browser won't save the draft, painting goes on and the painter is told" {
  tab = open_workshop(1)
  tab.set_storage_full(true)
  paint(tab, "Tree", 2, 2)
  expect on_square(tab, 2, 2) == "Tree" and tab.screen().contains("couldn't be saved")
}
