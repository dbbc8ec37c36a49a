// What a street is made of, and who stands in it.
import ./grid { Direction, Spin, Square }

pub table Shop | keeper: Str      | thing: Str {
  barber       | "barber"         | "clippers"
  tailor       | "tailor"         | "wax cloth"
  phones       | "phone repairer" | "phone"
  studio       | "photographer"   | "camera"
}

// A shop is the building, and its door is the square of road in front of it.
pub type Ground = road | house | tree | water | shop(Shop) | door(Shop) | elders | way_out

// The part of a level that never changes.
pub data Street { rows: List<List<Ground>> }

pub fn Street.width(self) -> Int { @rows.first()?.size else 0 }

pub fn Street.height(self) -> Int { @rows.size }

// Everything past the edge counts as a house, so the only ways out are those that are drawn.
pub fn Street.ground(self, at: Square) -> Ground {
  claim if 0 <= at.row < @rows.size and 0 <= at.column < @rows[at.row].size {
    result == @rows[at.row][at.column]
  } else {
    result == :house
  }

  row = @rows.get(at.row) else return :house
  row.get(at.column) else :house
}

// Every square, in reading order.
pub fn Street.squares(self) -> List<Square> {
  width = @width()
  List.filled_by(width * @height(), i => Square { column: i % width, row: i / width })
}

pub fn Street.find(self, ground: Ground) -> Square? {
  @squares().first_where(square => @ground(square) == ground)
}

pub data Guardian { at: Square, spin: Spin }

// Signs that have the same pole swing together.
pub data Sign { at: Square, points: Direction, pole: Int? = none }

// The sack lists the shops whose things he still has.
pub data Thief { at: Square, heading: Direction, sack: List<Shop> }

pub fn Thief.facing(self, heading: Direction) -> Thief { Thief { ..copy self, heading } }

// Everything that a turn can change.
pub data Position { guardians: List<Guardian>, signs: List<Sign>, thieves: List<Thief> }

pub fn Position.has_guardian_at(self, square: Square) -> Bool {
  @guardians.any(guardian => guardian.at == square)
}

pub fn Position.has_thief_at(self, square: Square) -> Bool {
  @thieves.any(thief => thief.at == square)
}

pub fn Position.has_sign_at(self, square: Square) -> Bool { @signs.any(sign => sign.at == square) }

pub fn Position.is_taken(self, square: Square) -> Bool {
  @has_sign_at(square) or @has_guardian_at(square) or @has_thief_at(square)
}
