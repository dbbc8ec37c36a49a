// Where to draw the arrows that show the thieves' next steps, so that none hides another.
import ./forecast { Forecast }
import ./grid { Direction, Square }
import ./point { Point, center }

// Two arrows that would be nearer than this lie side by side, this far apart.
const spacing = 40.0

// A thief's arrow lies just over the edge of his square. One who stays with the elders has none.
pub fn by_thief(forecasts: [Forecast], thief: Int) -> Point? {
  (own, way) = try alone(forecasts[thief])
  partner = forecasts.get(1 - thief) else return own
  (other, _) = alone(partner) else return own
  if own.distance(other) >= spacing { return own }

  (middle, lane) = (own.mixed(other, 0.5), (F64(thief) - 0.5) * spacing)
  if way is :up | :down {
    Point { x: middle.x + lane, y: own.y }
  } else {
    Point { x: own.x, y: middle.y + lane }
  }
}

fn alone(next: Forecast) -> (Point, Direction)? {
  (:run(way) | :turn_back(way)) = next.intent else return none

  // An arrow that points up stands aside, so as not to cover a sign that's lifted over him.
  aside = if way == :up { 16.0 } else { 0.0 }
  (center(next.at).shifted(F64(way.across) * 62.0 + aside, F64(way.downward) * 64.0), way)
}

const corners: List<(Direction, Direction)> = [
  (:right, :up), (:left, :up), (:left, :down), (:right, :down),
]

// How far a thief's small arrow lies from the middle of the marker that carries it. The corners
// that are away from the thieves are used first, since their own arrows reach into its square.
pub fn on_marker(marker: Square, forecasts: [Forecast], thief: Int) -> Point {
  (side, end) = corners.sorted_by(corner => {
    forecasts.any(next => next.at == marker.toward(corner.0) or next.at == marker.toward(corner.1))
  })[thief]

  Point { x: 28.0 * F64(side.across), y: 28.0 * F64(end.downward) }
}
