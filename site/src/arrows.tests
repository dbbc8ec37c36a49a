import ./grid { Direction }

const marker = Square { column: 2, row: 2 }

// An arrow is widest when it warns of an escape.
const arrow_width = 40.0
const badge_width = 37.0

// Half the width of a plain arrow, and half that of a small one.
const arrow_to_badge = 28.0

// Every step that a thief could take from within two squares of the marker.
fn nearby_steps() -> List<(Square, Direction)> {
  List
    .filled_by(25, i => Square { column: i % 5, row: i / 5 })
    .filter(at => at != marker)
    .flat_map(at => Direction.all.map(way => (at, way)))
}

test "however two thieves stand, each arrow is by its own edge, and clear of every other" {
  for white in nearby_steps() {
    for blue in nearby_steps() {
      forecasts =
        [white, blue].map(((at, way)) => Forecast { at, intent: :run(way), escapes: false })
      places = [0, 1].map(thief => by_thief(forecasts, thief) else panic("he runs"))
      badges = [0, 1]
        .map(thief => on_marker(marker, forecasts, thief))
        .map(offset => center(marker).shifted(offset.x, offset.y))

      expect places[0].distance(places[1]) >= arrow_width
      expect badges[0].distance(badges[1]) >= badge_width
      for thief, (at, way) in [white, blue] {
        edge = center(at).mixed(center(at.toward(way)), 0.5)
        expect places[thief].distance(edge) < arrow_width
        expect badges[thief].distance(center(marker)) < arrow_width
        expect badges.all(badge => badge.distance(places[thief]) >= arrow_to_badge)
      }
    }
  }
}
