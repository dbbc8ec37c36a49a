// Squares, the four directions, and quarter turns.

// Rows are counted from the top.
pub data Square { column: Int, row: Int }

// The directions are listed clockwise.
pub table Direction | across: Int | downward: Int | mark: Char {
  up                | 0           | -1            | '^'
  right             | 1           | 0             | '>'
  down              | 0           | 1             | 'v'
  left              | -1          | 0             | '<'
}

pub table Spin     | quarters: Int | color: Str {
  clockwise        | 1             | "Crimson"
  counterclockwise | -1            | "Green"
}

pub fn Direction.from_mark(mark: Char) -> Direction? {
  Direction.all.first_where(direction => direction.mark == mark)
}

pub table turned(direction: Direction, spin: Spin) -> Direction {
  :up    | :clockwise        => :right
  :right | :clockwise        => :down
  :down  | :clockwise        => :left
  :left  | :clockwise        => :up
  :up    | :counterclockwise => :left
  :left  | :counterclockwise => :down
  :down  | :counterclockwise => :right
  :right | :counterclockwise => :up
}

// A swing is exactly a quarter turn, the way of the spin.
claim every direction: Direction {
  every spin: Spin {
    Int(turned(direction, spin)) == (Int(direction) + spin.quarters + 4) % 4
  }
}

pub fn Direction.opposite(self) -> Direction { turned(turned(self, :clockwise), :clockwise) }

pub fn Square.toward(self, direction: Direction) -> Square {
  // The promises share this with the rules, so it's held to the words here.
  claim match direction {
    :up => result.column == @column and result.row == @row - 1
    :down => result.column == @column and result.row == @row + 1
    :left => result.column == @column - 1 and result.row == @row
    :right => result.column == @column + 1 and result.row == @row
  }

  Square { column: @column + direction.across, row: @row + direction.downward }
}

// The number of steps between two squares, if nothing is in the way.
pub fn Square.distance(self, other: Square) -> Int {
  (@column - other.column).abs() + (@row - other.row).abs()
}

// Squares that only touch at a corner aren't beside each other.
pub fn Square.is_beside(self, other: Square) -> Bool { @distance(other) == 1 }
