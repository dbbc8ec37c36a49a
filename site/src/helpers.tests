import test_tabs
import ./grid { Direction }
import ./level { Level }
import ./play { Play }
import ./rules { Move }
import ./sketch
import ./town

pub fn moves(text: Str) -> List<Move> { sketch.read_moves(text) else panic("bad moves") }

// What the pictures and the promises take for granted about the start of a level.
pub fn expect_well_formed(level: Level) {
  (street, start) = (level.street, level.start)
  taken =
    start.guardians.map(it => it.at) + start.signs.map(it => it.at) + start.thieves.map(it => it.at)
  expect Set.of(taken).size == taken.size
  expect taken.all(square => street.ground(square) == :road)
  expect street.squares().count(square => street.ground(square) == :elders) == 1
  expect street.find(:way_out) is not none
  expect Set.of(start.guardians.map(it => it.spin)).size == start.guardians.size

  stolen = start.thieves.flat_map(thief => thief.sack)
  expect Set.of(stolen).size == stolen.size
  expect start.thieves.all(thief => thief.sack.size > 0)
  for shop in stolen {
    door = street.find(:door(shop)) else panic("a stolen thing has no door")
    expect Direction.all.any(way => street.ground(door.toward(way)) == :shop(shop))
  }

  expect start.signs.all(
    sign => sign.pole is none or start.signs.count(it => it.pole == sign.pole) == 2
  )
}

pub fn played(number: Int, text: Str) -> Play {
  var play = Play(town.visit(number).1)
  for move in moves(text) { expect play.step(move) }
  play
}

// Plays moves on a page by its keys, starting with the first guardian chosen.
pub fn walk(tab: test_tabs.BrowserTab, text: Str) { press_moves(tab, moves(text)) }

pub fn press_moves(tab: test_tabs.BrowserTab, route: [Move]) {
  var chosen = 0
  for move in route {
    if move.guardian != chosen { tab.press("x") }
    chosen = move.guardian
    tab.press(move.direction.name)
  }
}
