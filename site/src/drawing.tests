import test_tabs { css, open_tab, wait }
import ./grid { Square }
import ./point { center }
import ./testing/player { open_first_street, places_seen, walk }

with test_tabs

test "with reduced motion, a step and its undo are drawn without gliding" {
  set_time_limit(120s)
  is_reduced = each(true, false)
  tab = open_first_street(is_reduced)
  (start, next) = ("translate(250.0 250.0)", "translate(350.0 250.0)")
  for (key, from, to) in [("right", start, next), ("z", next, start)] {
    tab.press(key)
    places = places_seen(tab, 1)
    expect places.last() == to
    expect places.all(place => place == from or place == to) == is_reduced
    expect tab.is_visible(css(".next-step .onward"))
  }
}

// F follows the steps at once, so the drawing is still behind when the run is asked for.
test "a run is seen square by square, at the pace of a step, and then the dance follows" {
  set_time_limit(120s)
  is_reduced = each(true, false)
  tab = open_first_street(is_reduced)
  tab.visit("/?street=9")
  walk(tab, "><")
  tab.press("f")
  var squares = List<(Int, Int, Int)>(), glides = false
  for frame in 0..100 {
    if tab.count(css(".dancing")) == 1 { break }
    at = player.drawn_at(tab, ".thief")
    square = Square { column: hundreds(at.x), row: hundreds(at.y) }
    seen = (square.column, square.row, tab.count(css(".door.returned")))
    if at != center(square) { glides = true } else if squares.last() != seen { squares.push(seen) }

    expect seen != (1, 5, 3) or frame > 40
    wait(100ms)
  }

  expect glides != is_reduced and tab.count(css(".dancing")) == 1
  expect squares[squares.size - 11..] == [
    (3, 1, 0), (3, 2, 1), (3, 3, 1), (4, 3, 1), (5, 3, 1), (5, 4, 2), (5, 5, 2), (4, 5, 2),
    (3, 5, 3), (2, 5, 3), (1, 5, 3),
  ]
}

fn hundreds(coordinate: F64) -> Int { (coordinate / 100.0).to_int() else panic("it's a number") }

test "an undo in the middle of a run doesn't wait for it to be drawn" {
  tab = open_tab("/?street=9")
  walk(tab, "><")
  tab.press("f")
  wait(1s)
  tab.press("z")
  wait(2s)
  expect places_seen(tab, 1) == ["translate(250.0 550.0)"]
}
