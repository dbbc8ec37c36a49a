// Places in the drawing of a street, where a square is 100 units wide.
import ./grid { Square }

pub const square_size = 100

pub data Point { x: F64, y: F64 }

pub fn center(square: Square) -> Point {
  Point {
    x: (F64(square.column) + 0.5) * F64(square_size),
    y: (F64(square.row) + 0.5) * F64(square_size),
  }
}

pub fn Point.shifted(self, x: F64, y: F64) -> Point { Point { x: @x + x, y: @y + y } }

// As SVG writes a point in a path or a transform.
pub fn Point.text(self) -> Text { "{@x.to_fixed(1)} {@y.to_fixed(1)}" }

pub fn Point.mixed(self, other: Point, share: F64) -> Point {
  @shifted((other.x - @x) * share, (other.y - @y) * share)
}

pub fn Point.distance(self, other: Point) -> F64 { (@x - other.x).hypot(@y - other.y) }
