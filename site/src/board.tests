import test_tabs { BrowserTab, css, open_tab, wait }
import ./testing/player { walk }

with test_tabs

fn is_on_square(tab: BrowserTab, label: Str, column: Int, row: Int) -> Bool {
  style = tab.attribute(label, "style") else ""
  style.contains("--column: {column}") and style.contains("--row: {row}")
}

test "each button lies on the square that it stands for" {
  tab = open_tab("/?street=14")
  expect is_on_square(tab, "Crimson Zangbeto, clockwise", 2, 3)
  expect is_on_square(tab, "Step left", 1, 3) and tab.count(css(".foothold")) == 1
  tab.press("x")
  expect is_on_square(tab, "Step up", 3, 2) and is_on_square(tab, "Step down", 3, 4)
  expect tab.count(css(".foothold")) == 2
}

test "doors, shops, ways out and elders are drawn where the sketch has them" {
  tab = open_tab("/?street=14")
  for (place, part) in [
    ("450.0 450.0", ".door.shop-barber"),
    ("650.0 250.0", ".door.shop-tailor"),
    ("450.0 350.0", ".shop-barber .fascia"),
    ("750.0 450.0", ".sortie"),
    ("650.0 150.0", ".weave"),
  ] {
    expect tab.count(css("[transform='translate({place})'] {part}")) == 1
  }

  expect tab.count(css(".sortie")) == 5
}

test "only the counterclockwise guardian's mark is mirrored" {
  tab = open_tab("/?street=14")
  expect tab.attribute(css(".spin-clockwise .spin-mark"), "transform") == "scale(1 1)"
  expect tab.attribute(css(".spin-counterclockwise .spin-mark"), "transform") == "scale(-1 1)"
}

test "the first step in the next street is drawn from its start" {
  tab = open_tab("/")
  walk(tab, ">>><<")
  wait(2s)
  tab.click("Next street")
  walk(tab, "^>")
  expect tab.attribute(css(".thief"), "transform") == "translate(250.0 350.0)"
}

test "a thing lands on its mat when it's returned, and not when its street is opened" {
  landing = css(".door.missed.returned")
  tab = open_tab("/?street=6")
  walk(tab, "v")
  wait(1s)
  expect tab.count(landing) == 1
  player.go_to_street(tab, 1)
  tab.back()
  expect tab.count(landing) == 0 and tab.count(css(".door.returned")) == 1
  for key in ["z", "y"] {
    tab.press(key)
    wait(1s)
  }

  expect tab.count(landing) == 1
}

test "signs, thieves and arrows are drawn in front of every Zangbeto" {
  tab = open_tab("/?street=33")
  expect tab.count(css(".guardian ~ .thief")) == 2 and tab.count(css(".guardian ~ .sign")) == 3
  expect tab.count(css(".thief ~ .guardian, .sign ~ .guardian")) == 0
  expect tab.count(css("svg:has(.guardian) ~ svg .arrow")) == 2
}

test "each thief is dressed in his own color" {
  tab = open_tab("/?street=33")
  for i, color in ["var(--first-thief)", "var(--second-thief)"] {
    expect (tab.attribute(css(".thief-{i} .shirt"), "style") else "").contains(color)
  }
}

test "nothing lands on its mat when a solved street is opened in the middle of an encore" {
  walk(open_tab("/?street=2"), "^><v^^")
  tab = open_tab("/?street=1")
  player.walk_home(tab, ">>><>")
  tab.click("Dance again")
  wait(500ms)
  expect tab.count(css(".door.returned")) == 0
  tab.click("Next street")
  expect tab.count(css(".door.returned")) == 1 and tab.count(css(".door.missed")) == 0
}
