// The way that a seeded street's thief is meant to run. The street is then built around it.
import random { Rng }
import ../grid { Direction, Spin, Square, turned }

pub const width = 8
pub const height = 7

// `squares` runs from where he starts to where the elders wait. A sign will hang at each corner.
pub data Track { heading: Direction, squares: List<Square>, corners: List<Square> }

// The outermost squares are kept for houses, shops and ways out.
pub fn is_inside(square: Square) -> Bool {
  0 < square.column < width - 1 and 0 < square.row < height - 1
}

pub fn any_square(edit rng: Rng) -> Square {
  Square { column: 1 + rng.below(width - 2), row: 1 + rng.below(height - 2) }
}

pub fn any_direction(edit rng: Rng) -> Direction { Direction.all[rng.below(4)] }

// A track may cross itself, but only where both stretches run straight. This is none if it strays.
pub fn wander(edit rng: Rng, corners: Int) -> Track? {
  var at = any_square(edit rng), heading = any_direction(edit rng)
  var track = Track { heading, squares: [at], corners: [] }
  for stretch in 0..=corners {
    for _ in 0..2 + rng.below(3) {
      at = at.toward(heading)
      if not is_inside(at) or track.corners.has(at) or at == track.squares[0] { return none }
      track.squares.push(at)
    }

    if track.squares.count(square => square == at) > 1 { return none }
    if stretch < corners { track.corners.push(at) }
    heading = turned(heading, Spin.all[rng.below(2)])
  }

  track
}
