import test_tabs { BrowserTab, becomes_true, css, open_tab, wait }
import ./testing/player {
  name_shown, open_first_street, places_seen, score_shown, verdict_shown, walk,
}
import ./testing/samples

with test_tabs

test "a solved street replays from its start, and can be danced again" {
  tab = open_tab("/")
  player.walk_home(tab, ">>><<")
  expect verdict_shown(tab) == "Not one step wasted."
  for _ in 0..2 {
    expect becomes_true(5s, () => tab.count(css(".ribbon")) == 1 and tab.count(css(".loot")) == 1)
    wait(5s)
    expect tab.attribute(css(".thief"), "transform") == "translate(550.0 450.0)"
    line = tab.attribute(css(".ribbon .bristle-0"), "d") else ""
    expect line.starts_with("M250.0 150.0") and line.ends_with("L350.0 150.0")
    tab.click("Dance again")
  }
}

test "undo stops the dance, and play goes on" {
  tab = open_tab("/")
  walk(tab, ">>><<")
  wait(3s)
  expect tab.count(css(".ribbon")) == 1
  tab.press("z")
  wait(10s)
  expect tab.count(css(".ribbon")) == 0 and not tab.is_visible("Next street")
  expect tab.attribute(css(".thief"), "transform") == "translate(550.0 350.0)"
}

test "the next street can be opened in the middle of the dance, and Back returns" {
  tab = open_tab("/")
  walk(tab, ">>><<")
  wait(3s)
  tab.press("enter")
  expect name_shown(tab) == "Twice Round" and tab.count(css(".ribbon")) == 0
  tab.press("up")
  expect score_shown(tab) == "1 step · par 6"
  tab.back()
  expect name_shown(tab) == "One Good Turn"
}

fn ribbon(tab: BrowserTab) -> Text? { tab.attribute(css(".ribbon .bristle-0"), "d") }

test "a solved street opens with its finished ribbons, and dances only when it's asked to" {
  tab = open_tab("/?street=1")
  tab.set_frame_rate(10)
  walk(tab, ">>><>")
  wait(10s)
  finished = ribbon(tab) else panic("it has no ribbon")
  expect finished.ends_with("L550.0 150.0")
  tab.click("Next street")
  tab.back()
  if each(true, false) { tab.reload() }
  expect score_shown(tab) == "5 steps · par 5" and ribbon(tab) == finished
  expect places_seen(tab, 2) == ["translate(550.0 450.0)"]

  tab.click("Dance again")
  expect places_seen(tab, 4).size > 10 and ribbon(tab) == finished

  tab.click("Restart")
  tab.reload()
  expect score_shown(tab) == "0 steps · par 5" and tab.count(css(".ribbon")) == 0
}

test "neither a dance nor an encore carries over to another solved street" {
  walk(open_tab("/?street=2"), "^><v^^")
  tab = open_tab("/?street=1")
  tab.set_frame_rate(10)
  walk(tab, ">>><>")
  wait(3s)
  if each(true, false) { tab.click("Dance again") }
  wait(500ms)
  tab.click("Next street")
  expect tab.count(css(".ribbon")) == 1 and places_seen(tab, 2).size == 1
  tab.click("Dance again")
  expect places_seen(tab, 2).size > 10
}

test "with reduced motion, the ribbons appear finished, and the dance waits to be asked for" {
  set_time_limit(120s)
  tab = open_first_street(true)
  walk(tab, ">>><<")
  wait(300ms)
  expect places_seen(tab, 2) == ["translate(550.0 450.0)"]
  line = tab.attribute(css(".ribbon .bristle-0"), "d") else ""
  expect line.starts_with("M250.0 150.0") and line.ends_with("L350.0 150.0")

  tab.click("Dance again")
  places = places_seen(tab, 4)
  expect places.has("translate(250.0 250.0)") and places.last() == "translate(550.0 450.0)"
  expect places.size > 10
}

// A test's tab pauses the style sheets' animations, which leaves swaying raffia tilted.
test "with reduced motion, the raffia stands upright over its shadow" {
  set_time_limit(120s)
  is_reduced = each(true, false)
  tab = open_first_street(is_reduced)
  raffia = tab.bounding_box(css(".raffia"))
  shadow = tab.bounding_box(css(".zangbeto .shadow"))
  tilt = (raffia.x + raffia.width / 2.0) - (shadow.x + shadow.width / 2.0)
  expect (tilt.abs() < 0.01) == is_reduced
}

test "solving a street on a phone that's held sideways doesn't scroll its dance away" {
  set_time_limit(120s)
  tab = open_first_street(false)
  tab.resize(740, 360)
  walk(tab, ">>><<")
  expect tab.bounding_box(css(".board")).y > -1.0
  player.see_home(tab)
  expect tab.bounding_box(css(".board")).y > -1.0 and tab.is_focused("Next street")
}

fn expect_street_in_sight(tab: BrowserTab, width: Int, height: Int) {
  board = tab.bounding_box(css(".board"))
  expect board.x > -1.0 and board.x + board.width < F64(width + 1)
  expect board.y > -1.0 and board.y + board.height < F64(height + 1)
}

// No numbered street is taller for its width than the seventh.
test "on any screen, the whole street is in sight for its dance and for an encore" {
  set_time_limit(120s)
  (width, height) = each((320, 568), (360, 740), (740, 360), (800, 600), (930, 400), (1280, 800))
  tab = open_first_street(false)
  tab.resize(width, height)
  tab.visit("/?street=7")
  walk(tab, "^v^v>>^v><^v^")
  expect_street_in_sight(tab, width, height)
  player.see_home(tab)
  expect_street_in_sight(tab, width, height)
  tab.click("Dance again")
  expect_street_in_sight(tab, width, height)
}

test "so is the tallest street that can be painted" {
  set_time_limit(120s)
  (width, height) = each((320, 568), (740, 360), (1280, 800))
  plan = samples.mas_yard().plan.resized(5, 9)
  tab = open_first_street(false)
  tab.resize(width, height)
  tab.visit(samples.address_of(samples.won("Tall", plan, ">><v^><")))
  walk(tab, ">><v^><")
  expect_street_in_sight(tab, width, height)
  player.see_home(tab)
  expect_street_in_sight(tab, width, height)
}

test "with reduced motion, a marker doesn't swell under the pointer, nor a portrait or a button tilt" {
  set_time_limit(120s)
  is_reduced = each(true, false)
  tab = open_first_street(is_reduced)
  expect keeps_still(tab, "Step right", css(".disc")) == is_reduced
  expect keeps_still(tab, "Hint", "Hint") == is_reduced
  tab.click("Streets")
  expect keeps_still(tab, "Street 2, not yet solved", "Street 2, not yet solved") == is_reduced
}

fn keeps_still(tab: BrowserTab, pointed_at: Str, measured: Str) -> Bool {
  before = tab.bounding_box(measured).height
  tab.hover(pointed_at)
  wait(300ms)
  tab.bounding_box(measured).height == before
}
