import ./testing/plays { Designed, played, wandered }
import ./town

test "a play comes back from its bookmark, with what was undone" (
  number: Designed,
  choices: List<u8>,
  undone: u8,
) {
  var play = wandered(number, choices)
  for _ in 0..Int(undone) % (play.steps + 1) { play.undo() }
  expect json.decode<Bookmark>(json.encode(Bookmark(:numbered(number), play))).resume(play.layout)
    == play
}

test "a bookmark is dropped whole if the rules refuse any of it, even a step that was undone" {
  start = played(6, "")
  expect Bookmark { moves: [2, 0, 3], steps: 3 }.resume(start.layout) == played(6, "v^<")
  for refused in [
    Bookmark { moves: [0, 0, 3], steps: 2 },
    Bookmark { moves: [2, 0, 0], steps: 2 },
    Bookmark { moves: [2, 4], steps: 1 },
    Bookmark { moves: [-2], steps: 1 },
    Bookmark { moves: [-1], steps: 1 },
    Bookmark { moves: [Int.max_value(), Int.min_value()], steps: 1 },
    Bookmark { moves: [2], steps: 2 },
    Bookmark { moves: [2], steps: -1 },
  ] {
    expect refused.resume(start.layout) == start
  }
}

test "no step can follow a win" {
  start = played(1, "")
  expect Bookmark { moves: [1, 1, 1, 3, 1], steps: 5 }.resume(start.layout).outcome() == :solved
  expect Bookmark { moves: [1, 1, 1, 3, 1, 3], steps: 5 }.resume(start.layout) == start
}

test "a bookmark is past the start just if it opens so, however it's been altered" (
  number: Designed,
  other: Designed,
  choices: List<u8>,
  noise: i8,
) {
  var bookmark = Bookmark(:numbered(number), wandered(number, choices)), street = number
  match each(0..4) {
    0 => street = other
    1 => bookmark.steps = noise
    2 => bookmark.moves.push(noise)
    else => {}
  }

  expect bookmark.is_past_start(:numbered(street))
    == (bookmark.resume(town.visit(street).1.layout()).steps > 0)
}

test "a bookmark that was saved before there were painted streets has the same checksum" {
  expect Bookmark(:numbered(6), played(6, "v^<")).checksum == crc.crc32(0, "6 3 [2,0,3]")
}
