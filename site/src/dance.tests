import test_tabs { BrowserTab, becomes_true, css, open_tab, wait }
import ./grid { Square }
import ./point { center }
import ./testing/player { name_shown, score_shown, verdict_shown, walk }
import ./testing/samples

with test_tabs

test "a solved street replays from its start, and can be danced again" {
  tab = open_tab("/")
  player.walk_home(tab, ">>><<")
  expect verdict_shown(tab) == "Not one step wasted."
  for _ in 0..2 {
    expect becomes_true(5s, () => tab.count(css(".ribbon")) == 1 and tab.count(css(".loot")) == 1)
    wait(5s)
    expect tab.attribute(css(".thief"), "transform") == "translate(550.0 450.0)"
    line = tab.attribute(css(".ribbon .bristle-0"), "d") else ""
    expect line.starts_with("M250.0 150.0") and line.ends_with("L350.0 150.0")
    tab.click("Dance again")
  }
}

test "undo stops the dance, and play goes on" {
  tab = open_tab("/")
  walk(tab, ">>><<")
  wait(3s)
  expect tab.count(css(".ribbon")) == 1
  tab.press("z")
  wait(10s)
  expect tab.count(css(".ribbon")) == 0 and not tab.is_visible("Next street")
  expect tab.attribute(css(".thief"), "transform") == "translate(550.0 350.0)"
}

test "the next street can be opened in the middle of the dance, and Back returns" {
  tab = open_tab("/")
  walk(tab, ">>><<")
  wait(3s)
  tab.press("enter")
  expect name_shown(tab) == "Twice Round" and tab.count(css(".ribbon")) == 0
  tab.press("up")
  expect score_shown(tab) == "1 step · par 6"
  tab.back()
  expect name_shown(tab) == "One Good Turn"
}

fn ribbon(tab: BrowserTab) -> Text? { tab.attribute(css(".ribbon .bristle-0"), "d") }

test "a solved street opens with its finished ribbons, and dances only when it's asked to" {
  tab = open_tab("/?street=1")
  tab.set_frame_rate(10)
  walk(tab, ">>><>")
  wait(10s)
  finished = ribbon(tab) else panic("it has no ribbon")
  expect finished.ends_with("L550.0 150.0")
  tab.click("Next street")
  tab.back()
  if each(true, false) { tab.reload() }
  expect score_shown(tab) == "5 steps · par 5" and ribbon(tab) == finished
  expect places_seen(tab, 2) == ["translate(550.0 450.0)"]

  tab.click("Dance again")
  expect places_seen(tab, 4).size > 10 and ribbon(tab) == finished

  tab.click("Restart")
  tab.reload()
  expect score_shown(tab) == "0 steps · par 5" and tab.count(css(".ribbon")) == 0
}

test "neither a dance nor an encore carries over to another solved street" {
  walk(open_tab("/?street=2"), "^><v^^")
  tab = open_tab("/?street=1")
  tab.set_frame_rate(10)
  walk(tab, ">>><>")
  wait(3s)
  if each(true, false) { tab.click("Dance again") }
  wait(500ms)
  tab.click("Next street")
  expect tab.count(css(".ribbon")) == 1 and places_seen(tab, 2).size == 1
  tab.click("Dance again")
  expect places_seen(tab, 2).size > 10
}

fn open_first_street(is_reduced: Bool) -> BrowserTab {
  tab = test_tabs.open_blank_tab()
  tab.set_reduced_motion(is_reduced)
  tab.set_frame_rate(10)
  tab.visit("/?street=1")
  tab
}

// Each place where the thief is drawn, frame by frame, over the next few seconds.
fn places_seen(tab: BrowserTab, seconds: Int) -> List<Text> {
  var places = List<Text>()
  for _ in 0..seconds * 10 {
    place = tab.attribute(css(".thief"), "transform") else panic("he has no place")
    if places.last() != place { places.push(place) }
    wait(100ms)
  }

  places
}

test "with reduced motion, a step and its undo are drawn without gliding" {
  set_time_limit(120s)
  is_reduced = each(true, false)
  tab = open_first_street(is_reduced)
  (start, next) = ("translate(250.0 250.0)", "translate(350.0 250.0)")
  for (key, from, to) in [("right", start, next), ("z", next, start)] {
    tab.press(key)
    places = places_seen(tab, 1)
    expect places.last() == to
    expect places.all(place => place == from or place == to) == is_reduced
    expect tab.is_visible(css(".next-step .onward"))
  }
}

// F follows the steps at once, so the drawing is still behind when the run is asked for.
test "a run is seen square by square, at the pace of a step, and then the dance follows" {
  set_time_limit(120s)
  is_reduced = each(true, false)
  tab = open_first_street(is_reduced)
  tab.visit("/?street=9")
  walk(tab, "><")
  tab.press("f")
  var squares = List<(Int, Int, Int)>(), glides = false
  for frame in 0..100 {
    if tab.count(css(".dancing")) == 1 { break }
    at = player.drawn_at(tab, ".thief")
    square = Square { column: hundreds(at.x), row: hundreds(at.y) }
    seen = (square.column, square.row, tab.count(css(".door.returned")))
    if at != center(square) { glides = true } else if squares.last() != seen { squares.push(seen) }

    expect seen != (1, 5, 3) or frame > 40
    wait(100ms)
  }

  expect glides != is_reduced and tab.count(css(".dancing")) == 1
  expect squares[squares.size - 11..] == [
    (3, 1, 0), (3, 2, 1), (3, 3, 1), (4, 3, 1), (5, 3, 1), (5, 4, 2), (5, 5, 2), (4, 5, 2),
    (3, 5, 3), (2, 5, 3), (1, 5, 3),
  ]
}

fn hundreds(coordinate: F64) -> Int { (coordinate / 100.0).to_int() else panic("it's a number") }

test "an undo in the middle of a run doesn't wait for it to be drawn" {
  tab = open_tab("/?street=9")
  walk(tab, "><")
  tab.press("f")
  wait(1s)
  tab.press("z")
  wait(2s)
  expect places_seen(tab, 1) == ["translate(250.0 550.0)"]
}

test "with reduced motion, the ribbons appear finished, and the dance waits to be asked for" {
  set_time_limit(120s)
  tab = open_first_street(true)
  walk(tab, ">>><<")
  wait(300ms)
  expect places_seen(tab, 2) == ["translate(550.0 450.0)"]
  line = tab.attribute(css(".ribbon .bristle-0"), "d") else ""
  expect line.starts_with("M250.0 150.0") and line.ends_with("L350.0 150.0")

  tab.click("Dance again")
  places = places_seen(tab, 4)
  expect places.has("translate(250.0 250.0)") and places.last() == "translate(550.0 450.0)"
  expect places.size > 10
}

// A test's tab pauses the style sheets' animations, which leaves swaying raffia tilted.
test "with reduced motion, the raffia stands upright over its shadow" {
  set_time_limit(120s)
  is_reduced = each(true, false)
  tab = open_first_street(is_reduced)
  raffia = tab.bounding_box(css(".raffia"))
  shadow = tab.bounding_box(css(".zangbeto .shadow"))
  tilt = (raffia.x + raffia.width / 2.0) - (shadow.x + shadow.width / 2.0)
  expect (tilt.abs() < 0.01) == is_reduced
}

test "solving a street on a phone that's held sideways doesn't scroll its dance away" {
  set_time_limit(120s)
  tab = open_first_street(false)
  tab.resize(740, 360)
  walk(tab, ">>><<")
  expect tab.bounding_box(css(".board")).y > -1.0
  player.see_home(tab)
  expect tab.bounding_box(css(".board")).y > -1.0 and tab.is_focused("Next street")
}

fn expect_street_in_sight(tab: BrowserTab, width: Int, height: Int) {
  board = tab.bounding_box(css(".board"))
  expect board.x > -1.0 and board.x + board.width < F64(width + 1)
  expect board.y > -1.0 and board.y + board.height < F64(height + 1)
}

// No numbered street is taller for its width than the seventh.
test "on any screen, the whole street is in sight for its dance and for an encore" {
  set_time_limit(120s)
  (width, height) = each((320, 568), (360, 740), (740, 360), (800, 600), (930, 400), (1280, 800))
  tab = open_first_street(false)
  tab.resize(width, height)
  tab.visit("/?street=7")
  walk(tab, "^v^v>>^v><^v^")
  expect_street_in_sight(tab, width, height)
  player.see_home(tab)
  expect_street_in_sight(tab, width, height)
  tab.click("Dance again")
  expect_street_in_sight(tab, width, height)
}

test "so is the tallest street that can be painted" {
  set_time_limit(120s)
  (width, height) = each((320, 568), (740, 360), (1280, 800))
  plan = samples.mas_yard().plan.resized(5, 9)
  tab = open_first_street(false)
  tab.resize(width, height)
  tab.visit(samples.address_of(samples.won("Tall", plan, ">><v^><")))
  walk(tab, ">><v^><")
  expect_street_in_sight(tab, width, height)
  player.see_home(tab)
  expect_street_in_sight(tab, width, height)
}

test "with reduced motion, a marker doesn't swell under the pointer, nor a portrait or a button tilt" {
  set_time_limit(120s)
  is_reduced = each(true, false)
  tab = open_first_street(is_reduced)
  expect keeps_still(tab, "Step right", css(".disc")) == is_reduced
  expect keeps_still(tab, "Hint", "Hint") == is_reduced
  tab.click("Streets")
  expect keeps_still(tab, "Street 2, not yet solved", "Street 2, not yet solved") == is_reduced
}

fn keeps_still(tab: BrowserTab, pointed_at: Str, measured: Str) -> Bool {
  before = tab.bounding_box(measured).height
  tab.hover(pointed_at)
  wait(300ms)
  tab.bounding_box(measured).height == before
}
