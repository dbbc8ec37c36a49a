// Reads a street from a sketch, in which each square is two characters.
//
//     ..  road       ##  house      **  tree       ~~  water
//     ::  way out    EE  elders     Z+  Zangbeto, clockwise    Z-  counterclockwise
//     >.  a sign that points right, and likewise ^ v <         >1  the same, on shared pole 1
//     1>  the first thief, heading right                       2^  the second, heading up
//     B#  the barber's shop, and likewise T tailor, P phones and S studio
//     b1  the barber's door, where the first thief has something to return
import ./grid { Direction, Square }
import ./rules { Move }
import ./street { Ground, Guardian, Position, Shop, Sign, Street, Thief }

data Mark { at: Square, first: Char, second: Char }

// Returns none if the rows differ in length, or a square isn't in the legend.
pub fn read(sketch: Str) -> (Street, Position)? {
  var rows = List<List<Ground>>(), marks = List<Mark>()
  for row, line in sketch.lines() {
    var grounds = List<Ground>()
    for word in line.words() {
      [first, second] = word.bytes else return none
      at = Square { column: grounds.size, row }
      mark = Mark { at, first: Char(first), second: Char(second) }
      grounds.push(try ground_of(mark))
      marks.push(mark)
    }

    rows.push(grounds)
  }

  if rows.any(row => row.size != rows[0].size) { return none }
  start = Position {
    guardians: marks.filter_map(guardian_of),
    signs: marks.filter_map(sign_of),
    thieves: ['1', '2'].filter_map(number => thief_numbered(number, marks)),
  }

  (Street { rows }, start)
}

fn ground_of(mark: Mark) -> Ground? {
  match (mark.first, mark.second) {
    ('#', '#') => :house
    ('*', '*') => :tree
    ('~', '~') => :water
    (':', ':') => :way_out
    ('E', 'E') => :elders
    ('.', '.') | ('Z', '+' | '-') => :road
    ('^' | '>' | 'v' | '<', '.' | '1'..='9') | ('1' | '2', '^' | '>' | 'v' | '<') => :road
    ('A'..='Z', '#') => :shop(try shop_of(mark.first))
    ('a'..='z', '1' | '2') => :door(try shop_of(mark.first))
    else => none
  }
}

table shop_of(letter: Char) -> Shop? {
  'B' or 'b' => :barber
  'T' or 't' => :tailor
  'P' or 'p' => :phones
  'S' or 's' => :studio
  else       => none
}

fn guardian_of(mark: Mark) -> Guardian? {
  if mark.first != 'Z' { return none }
  Guardian { at: mark.at, spin: if mark.second == '+' { :clockwise } else { :counterclockwise } }
}

fn sign_of(mark: Mark) -> Sign? {
  Sign { at: mark.at, points: try Direction.from_mark(mark.first), pole: mark.second.to_digit(10) }
}

fn thief_numbered(number: Char, marks: [Mark]) -> Thief? {
  start = try marks.first_where(mark => mark.first == number)
  sack = marks.filter(mark => mark.second == number).filter_map(mark => shop_of(mark.first))
  Thief { at: start.at, heading: try Direction.from_mark(start.second), sack }
}

// Reads moves such as "1>>v 2<", in which a digit chooses the guardian for the steps after it.
pub fn read_moves(text: Str) -> List<Move>? {
  var moves = List<Move>(), guardian = 0
  for mark in text.chars {
    if mark.to_digit(10) is some(number) {
      guardian = number - 1
    } else if mark != ' ' {
      moves.push(Move { guardian, direction: try Direction.from_mark(mark) })
    }
  }

  moves
}
