import test_tabs { css, open_tab, wait }
import ./testing/player { score_shown }
import ./town

with test_tabs

test "the painted title can be read as text" {
  expect open_tab("/").texts(css("h1")) == ["Every Sign Points Home"]
}

test "the first street is won as README.md shows" {
  tab = open_tab("/?street=1")
  for way in ["right", "right", "down"] {
    tab.press("right")
    expect player.crier_says(tab) == "Next, the thief runs {way}."
  }

  tab.press("f")
  player.see_home(tab)
  expect player.crier_says(tab) == "Everything is home. The elders will take it from here."
  expect tab.is_visible("All home!") and score_shown(tab) == "5 steps · par 5"
}

test "a step moves the guardian, swings the sign and moves the thief" {
  tab = open_tab("/")
  for _ in 0..3 { tab.click("Step right") }
  wait(2s)
  expect tab.attribute(css(".guardian"), "transform") == "translate(550.0 150.0)"
  expect tab.attribute(css(".swivel"), "transform") == "rotate(90)"
  expect tab.attribute(css(".thief"), "transform") == "translate(550.0 250.0)"
  expect score_shown(tab) == "3 steps · par 5"
  expect tab.texts(css(".errand")) == ["The barber's clippers stolen"]
  expect (tab.count(css(".loot")), tab.count(css(".door.returned"))) == (1, 0)

  tab.press("left")
  wait(1s)
  expect tab.texts(css(".errand")) == ["The barber's clippers home"]
  expect (tab.count(css(".loot")), tab.count(css(".door.returned"))) == (0, 1)
}

test "a step into a wall, a tree or the thief isn't offered, and costs nothing" {
  tab = open_tab("/")
  expect tab.count(css(".foothold")) == 1
  for key in ["up", "left", "down", "z", "y"] { tab.press(key) }
  expect score_shown(tab) == "0 steps · par 5"
  expect tab.is_disabled("Undo") and tab.is_disabled("Redo") and tab.is_disabled("Restart")
}

test "a restart can be redone, and a new step may interrupt the rewind" {
  tab = open_tab("/")
  for _ in 0..3 { tab.press("right") }
  wait(2s)
  tab.click("Restart")
  tab.click("Redo")
  tab.press("left")
  wait(2s)
  expect tab.attribute(css(".guardian"), "transform") == "translate(250.0 150.0)"
  expect tab.attribute(css(".swivel"), "transform") == "rotate(0)"
  expect score_shown(tab) == "2 steps · par 5" and tab.is_disabled("Redo")
}

test "only the chosen guardian steps, and undo goes back to the one that stepped" {
  tab = open_tab("/?street=14")
  tab.click("Green Zangbeto, counterclockwise")
  tab.click("Step down")
  wait(1s)
  expect tab.attribute(css(".guardian:has(.spin-clockwise)"), "transform")
    == "translate(250.0 350.0)"
  expect tab.attribute(css(".guardian:has(.spin-counterclockwise)"), "transform")
    == "translate(350.0 450.0)"
  tab.press("x")
  expect tab.attribute("Crimson Zangbeto, clockwise", "aria-pressed") == "true"
  tab.press("z")
  expect tab.attribute("Green Zangbeto, counterclockwise", "aria-pressed") == "true"
}

test "the keys rest while the help is open, and work again once it's closed" {
  tab = open_tab("/")
  tab.click("How to play")
  expect tab.has_text(css("dialog"), "Lead the other Zangbeto")
  tab.press("right")
  tab.press("escape")
  tab.press("right")
  expect score_shown(tab) == "1 step · par 5"
}

test "the sound is off until it's asked for, and then stays on" {
  set_time_limit(120s)
  tab = open_tab("/")
  expect tab.attribute("Sound", "aria-pressed") == "false"
  tab.click("Sound")
  tab.reload()
  tab.press("right")
  expect tab.attribute("Sound", "aria-pressed") == "true"
}

test "each hand is drawn the way that its sign points, and a pole joins the pair that share it" {
  tab = open_tab("/?street=20")
  expect tab.attribute(css(".bamboo"), "d") == "M158.0 106.0h-52L506.0 106.0h52"
  for sign in town.visit(20).1.start.signs {
    place = "translate({sign.at.column}50.0 {sign.at.row}50.0)"
    degrees = match sign.points {
      :up => -90
      :right => 0
      :down => 90
      :left => 180
    }

    expect tab.attribute(css(".sign[transform^='{place}'] .swivel"), "transform")
      == "rotate({degrees})"
  }
}

test "the widest street fits a phone, and can be played by touch" {
  set_time_limit(120s)
  tab = test_tabs.open_blank_tab()
  tab.add_touch_screen()
  tab.resize(360, 740)
  tab.visit("/?street=36")
  tab.tap("Step left")
  expect score_shown(tab) == "1 step · par 19" and tab.count(css(".gust")) == 0
  expect not tab.overflows_horizontally(css("html"))
}

test "pressing things at random breaks nothing" {
  set_time_limit(120s)
  tab = open_tab("/?street={each(1, 33)}")
  tab.run_random_steps(40)
  expect tab.count(css(".board")) == 1
}
