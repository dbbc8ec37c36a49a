// Where to draw the arrows that show the thieves' next steps.
import ./forecast { Forecast }
import ./grid { Square }
import ./point { Point, center }

// A thief's arrow lies just over the edge of his square. One who stays with the elders has none.
pub fn by_thief(forecasts: [Forecast], thief: Int) -> Point? {
  next = forecasts[thief]
  (:run(way) | :turn_back(way)) = next.intent else return none

  // An arrow that points up stands aside, so as not to cover a sign that's lifted over him.
  aside = if way == :up { 16.0 } else { 0.0 }
  center(next.at).shifted(F64(way.across) * 62.0 + aside, F64(way.downward) * 64.0)
}

// How far a thief's small arrow lies from the middle of the marker that carries it.
pub fn on_marker(_marker: Square, _forecasts: [Forecast], thief: Int) -> Point {
  Point { x: 28.0, y: F64(56 * thief - 28) }
}
