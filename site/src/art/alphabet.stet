// The sign painter's capitals, as the strokes that a brush would make. Each is 20 units tall.

pub data Glyph { left: F64, strokes: Text }

pub data Line { glyphs: List<Glyph>, width: F64 }

const gap = 4.6

pub fn lay_out(text: Str) -> Line {
  var glyphs = List<Glyph>(), left = 0.0
  for letter in text.upper_ascii().chars {
    (width, strokes) = shape(letter)
    if not strokes.is_empty() { glyphs.push(Glyph { left, strokes }) }
    left += F64(width) + gap
  }

  Line { glyphs, width: max(left - gap, 0.0) }
}

pub fn can_paint(text: Str) -> Bool { lay_out(text).glyphs.size == text.replace(" ", "").size }

table shape(letter: Char) -> (Int, Str) {
  'A'  => (11, "M0 20Q2 9 5.5 0Q9 9 11 20M1 14.5L10 13")
  'B'  => (10, "M1 0V20M0 .5C11 -1 11 9 2 9.5C13 8 12 21 0 19.5")
  'C'  => (9, "M9 2C4 -3.5 -.5 4 0 11C0 21 6 22 9.5 17.5")
  'D'  => (10, "M1 0V20M0 0C13 0 13 20 0 20")
  'E'  => (8, "M8.5 0L.5 .5Q0 10 .5 20L8.5 19.5M.5 10L7 9.5")
  'F'  => (8, "M8.5 0L.5 .5Q1 10 .5 20M.5 10.5L7 10")
  'G'  => (10, "M9.5 2C4 -3.5 -.5 4 0 11C0 23 11 23 10 11L6 11.5")
  'H'  => (10, "M.5 0Q1 10 .5 20M9.5 0Q9 10 9.5 20M0 11L10 10")
  'I'  => (2, "M1 0Q1.6 10 1 20")
  'J'  => (8, "M7.5 0V13C7.5 22 1 21 0 16")
  'K'  => (10, "M.5 0V20M9 0Q6 7 1 11M3.5 9Q6 16 10 20")
  'L'  => (8, "M.5 0Q1 10 .5 20L8.5 19.5")
  'M'  => (14, "M0 20L1.5 0L7 15L12.5 0L14 20")
  'N'  => (10, "M.5 20V0Q4 11 9.5 20V0")
  'O'  => (11, "M6 0C-1.5 0 -2 20 5 20C12.5 20 13 0 5 .3")
  'P'  => (9, "M1 0V20M0 .5C12 -2 12 13 1.5 12")
  'Q'  => (11, "M6 0C-1.5 0 -2 20 5 20C12.5 20 13 0 5 .3M6 15Q8 21 12 22")
  'R'  => (10, "M1 0V20M0 .5C12 -2 12 11 2 11M4.5 11Q7 17 10 20")
  'S'  => (9, "M8.5 1.5C1 -3 -3 6 4.5 9.5C13 14 7 24 0 18")
  'T'  => (10, "M-.5 .7L10.5 0M5 .5Q5.5 10 5 20")
  'U'  => (10, "M.5 0V12C.5 23 9.5 23 9.5 12V0")
  'V'  => (10, "M0 0Q2 11 5 20Q8 11 10 0")
  'W'  => (15, "M0 0L3 20L7.5 5L12 20L15 0")
  'X'  => (10, "M0 0Q4 11 10 20M10 0Q5 9 0 20")
  'Y'  => (10, "M0 0Q2 7 5 11Q8 7 10 0M5 11V20")
  'Z'  => (9, "M0 .5L9 0L0 20L9.5 19.5")
  '0'  => (9, "M5 0C-1 0 -2 20 4 20C10 20 11 0 4.5 .2")
  '1'  => (5, "M0 4L4.5 0V20")
  '2'  => (9, "M.5 3C5 -3 12 1 7 9Q4 14 0 20L9 19.5")
  '3'  => (9, "M.5 1.5C10 -4 11 8 3.5 9.5C13 9 9 25 0 18.5")
  '4'  => (10, "M7.5 20V0L0 14L10.5 13.5")
  '5'  => (9, "M8.5 0H2L1 9C12 5 11 25 0 18.5")
  '6'  => (9, "M7.5 0C-1 2 -2 20 4.5 20C11 20 11 5 1 11")
  '7'  => (9, "M0 .5L9 0Q4 10 3 20")
  '8'  => (9, "M4.5 9.5C-2 6 1 0 4.5 0C9 0 11 6 4.5 9.5C-3 13 0 20 4.5 20C9 20 12 13 4.5 9.5")
  '9'  => (9, "M1.5 20C10 18 11 0 4.5 0C-2 0 -2 15 8 9")
  '\'' => (1, "M1 -1L0 4")
  '!'  => (2, "M1.5 0L1 13M1 19.5V20")
  else => (3, "")
}
