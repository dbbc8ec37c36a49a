// test/switching_tabs.py tries a look at another tab, which these tabs can't take.
import test_tabs { css, open_tab, wait }
import ./testing/player { crier_says, walk }

with test_tabs

test "a step that saves the night shows its effect before it's taken" {
  tab = open_tab("/?street=2")
  walk(tab, "^><")
  expect crier_says(tab) == "Next, the thief runs left."
  expect tab.attribute(css("[aria-label='Step down'] .arrow"), "transform") == "rotate(0)"
  expect tab.count(css("[aria-label='Step left'] .arrow")) == 0

  tab.hover("Step down")
  expect crier_says(tab) == "Next, the thief runs up." and tab.count(css(".gust")) == 1
  tab.hover("Undo")
  expect crier_says(tab) == "Next, the thief runs left." and tab.count(css(".gust")) == 0

  tab.click("Step down")
  wait(2s)
  expect tab.attribute(css(".thief"), "transform") == "translate(550.0 250.0)"
}

test "a preview doesn't outlast an undo" {
  tab = open_tab("/?street=2")
  walk(tab, "^<")
  tab.hover("Step right")
  tab.press("z")
  expect tab.count(css(".gust")) == 0
}

test "the pointer's preview comes before the focus's, which is back once the pointer leaves" {
  tab = open_tab("/?street=5")
  walk(tab, "<<")
  while not tab.is_focused("Step left") { tab.press("tab") }
  expect crier_says(tab) == "Next, the thief runs right."
  tab.hover("Step down")
  expect crier_says(tab) == "Next, the thief runs up and escapes."
  tab.hover(css("h1"))
  expect crier_says(tab) == "Next, the thief runs right."
}
