import test_tabs { css, open_tab }
import ./testing/player { crier_says, score_shown, walk }

with test_tabs

test "the next step is drawn and said, and the dots run on to the way out" {
  tab = open_tab("/")
  walk(tab, ">>")
  expect crier_says(tab) == "Next, the thief runs right."
  expect tab.attribute(css(".next-step"), "transform") == "translate(512.0 250.0)"
  expect tab.attribute(css(".next-step .arrow"), "transform") == "rotate(90)"
  expect tab.attribute(css(".trail"), "d") == "M450.0 250.0L550.0 250.0M550.0 250.0L650.0 250.0"
}

test "an escape is announced, and can be undone" {
  tab = open_tab("/")
  walk(tab, "><>")
  expect tab.texts(css(".crier.urgent")) == ["Next, the thief runs right and escapes."]
  expect tab.count(css(".next-step .escaping")) == 1
  walk(tab, "<>>")
  expect crier_says(tab).contains("He has slipped away")
  expect score_shown(tab) == "4 steps · par 5" and tab.count(css(".foothold")) == 0
  tab.click("Undo")
  expect tab.count(css(".next-step .escaping")) == 1
}

test "a thief who is blocked gets a different arrow" {
  tab = open_tab("/?street=4")
  walk(tab, ">>")
  tab.hover("Step up")
  expect crier_says(tab) == "Next, the thief is turned back."
  expect tab.count(css(".next-step .about-turn")) == 1
}

test "each of two thieves has his own arrow" {
  tab = open_tab("/?street=31")
  expect tab.count(css(".next-step")) == 2
  expect crier_says(tab) == "Next, the thief in white runs right, and the one in blue runs left."
}

test "a player with nowhere to step is told what to do" {
  tab = open_tab("/?street=15")
  walk(tab, ">^^<")
  expect tab.texts(css(".hint")) == ["This Zangbeto has no room, so lead the other."]
  tab.press("x")
  expect tab.count(css(".hint")) == 0 and tab.count(css(".foothold")) > 0

  tab.visit("/?street=19")
  walk(tab, ">v^v")
  expect crier_says(tab).contains("No Zangbeto has room to step.")
  tab.press("ctrl+z")
  expect score_shown(tab) == "3 steps · par 9"
}

test "each thief's arrow is in his own color" {
  tab = open_tab("/?street=31")
  expect tab.attribute(css(".next-step .runner-0"), "transform") == "rotate(90)"
  expect tab.attribute(css(".next-step .runner-1"), "transform") == "rotate(270)"
}

test "the dots turn at a sign, and end at the elders" {
  tab = open_tab("/")
  walk(tab, ">>>")
  expect tab.attribute(css(".trail"), "d") == "M550.0 250.0L550.0 350.0M550.0 350.0L550.0 450.0"
}

test "a Zangbeto that has to step out of his way isn't shown turning him back" {
  tab = open_tab("/?street=11")
  walk(tab, ">")
  expect crier_says(tab) == "Next, the thief runs up."
  expect tab.count(css(".next-step .onward")) == 1 and tab.count(css(".consequence, .gust")) == 0
  expect (tab.attribute(css(".trail"), "d") else "").starts_with("M250.0 250.0L250.0 150.0")
}

test "an escape that every step leads to is announced" {
  tab = open_tab("/?street=51")
  walk(tab, "2<> 1v")
  expect tab.count(css(".crier.urgent")) == 1 and tab.count(css(".next-step .escaping")) == 1
}

test "a swing that can't be avoided is foretold, but marked only in a preview" {
  tab = open_tab("/?street=51")
  walk(tab, "2<> 1v")
  expect tab.count(css(".gust")) == 0
  tab.hover(css(".foothold"))
  expect tab.count(css(".gust")) > 0 and tab.count(css(".next-step .escaping")) == 1
}

test "a thief's arrow covers neither his partner's nor the one on a marker" {
  set_time_limit(120s)
  (number, route) = each((35, "1< 2^^ 1vv"), (33, "2^^> 1>"))
  tab = open_tab("/?street={number}")
  walk(tab, route)
  arrows = tab.bounding_boxes(css(".arrow"))
  expect arrows.size >= 2
  for arrow in arrows {
    (x, y) = (arrow.x + arrow.width / 2.0, arrow.y + arrow.height / 2.0)
    middle = test_tabs.BoundingBox { x, y, width: 1.0, height: 1.0 }
    expect arrows.count(other => other.overlaps(middle)) == 1
  }
}
