// What a player does on the page, and sees there.
import test_tabs { BrowserTab, becomes_true, css, open_blank_tab, wait }
import ../point { Point }
import ../rules { Move }
import ./plays { moves }

// Plays moves on a page by its keys, starting with the first guardian chosen.
pub fn walk(tab: BrowserTab, text: Str) { press_moves(tab, moves(text)) }

pub fn press_moves(tab: BrowserTab, route: [Move]) {
  var chosen = 0
  for move in route {
    if move.guardian != chosen { tab.press("x") }
    chosen = move.guardian
    tab.press(move.direction.name)
  }
}

// The label of the button that lets the thieves run, if it's there.
pub fn run_offered(tab: BrowserTab) -> Text? { tab.texts(css(".run")).first() }

// Waits for the last thief to be drawn before the elders, and for the cheer.
pub fn see_home(tab: BrowserTab) {
  expect becomes_true(8s, () => tab.count(css(".applause")) == 1)
}

// Plays a route that wins, and waits for that to be drawn.
pub fn walk_home(tab: BrowserTab, text: Str) {
  walk(tab, text)
  see_home(tab)
}

// The whole text of the one element that matches.
pub fn text_of(tab: BrowserTab, selector: Str) -> Text {
  [text] = tab.texts(css(selector)) else panic("the page doesn't show just one {selector}")
  text
}

// The line under the street.
pub fn crier_says(tab: BrowserTab) -> Text { text_of(tab, ".crier") }

pub fn name_shown(tab: BrowserTab) -> Text { text_of(tab, "h2") }

pub fn verdict_shown(tab: BrowserTab) -> Text { text_of(tab, ".verdict") }

// Such as "3 steps · par 5".
pub fn score_shown(tab: BrowserTab) -> Text { text_of(tab, ".score") }

pub fn steps_shown(tab: BrowserTab) -> Int {
  count = score_shown(tab).cut(' ').0
  count.replace(",", "").to_int() else panic("that's no number")
}

// Where a figure is drawn, in a street whose squares are 100 across.
pub fn drawn_at(tab: BrowserTab, selector: Str) -> Point {
  place = tab.attribute(css(selector), "transform") else panic("it has no place")
  [x, y] = place["translate(".size..place.size - 1].words().list().filter_map(it => it.to_float())
    else panic("that's no place")
  Point { x, y }
}

// Opens a street from the barber's board, with no reload.
pub fn go_to_street(tab: BrowserTab, number: Int) {
  tab.click("Streets")
  tab.type(css("input"), "{number}")
  tab.click("Go")
}

// All that the browser has saved.
pub fn all_saved(tab: BrowserTab) -> List<(Text, Text?)> {
  tab.stored_keys(:local).map(key => (key, tab.stored(:local, key)))
}

pub fn open_first_street(is_reduced: Bool) -> BrowserTab {
  tab = open_blank_tab()
  tab.set_reduced_motion(is_reduced)
  tab.set_frame_rate(10)
  tab.visit("/?street=1")
  tab
}

// Each place where the thief is drawn, frame by frame, over the next few seconds.
pub fn places_seen(tab: BrowserTab, seconds: Int) -> List<Text> {
  var places = List<Text>()
  for _ in 0..seconds * 10 {
    place = tab.attribute(css(".thief"), "transform") else panic("he has no place")
    if places.last() != place { places.push(place) }
    wait(100ms)
  }

  places
}
