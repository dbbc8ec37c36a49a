import test_tabs { becomes_true, css, open_tab, wait }
import ./helpers { walk }

with test_tabs

test "a solved street replays from its start, and can be danced again" {
  tab = open_tab("/")
  walk(tab, ">>><<")
  expect tab.texts(css(".verdict")) == ["Not one step wasted."]
  for _ in 0..2 {
    expect becomes_true(5s, () => tab.count(css(".ribbon")) == 1 and tab.count(css(".loot")) == 1)
    wait(5s)
    expect tab.attribute(css(".thief"), "transform") == "translate(550.0 450.0)"
    line = tab.attribute(css(".ribbon .bristle-0"), "d") else ""
    expect line.starts_with("M250.0 150.0") and line.ends_with("L350.0 150.0")
    tab.click("Dance again")
  }
}

test "undo stops the dance, and play goes on" {
  tab = open_tab("/")
  walk(tab, ">>><<")
  wait(3s)
  expect tab.count(css(".ribbon")) == 1
  tab.press("z")
  wait(10s)
  expect tab.count(css(".ribbon")) == 0 and not tab.is_visible("Next street")
  expect tab.attribute(css(".thief"), "transform") == "translate(550.0 350.0)"
}

test "the next street can be opened in the middle of the dance, and Back returns" {
  tab = open_tab("/")
  walk(tab, ">>><<")
  wait(3s)
  tab.press("enter")
  expect tab.texts(css("h2")) == ["Twice Round"] and tab.count(css(".ribbon")) == 0
  tab.press("up")
  expect tab.texts(css(".score")) == ["1 step · par 6"]
  tab.back()
  expect tab.texts(css("h2")) == ["One Good Turn"]
}
