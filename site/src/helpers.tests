import test_tabs
import ./play { Play }
import ./rules { Move }
import ./sketch
import ./town

pub fn moves(text: Str) -> List<Move> { sketch.read_moves(text) else panic("bad moves") }

pub fn played(number: Int, text: Str) -> Play {
  var play = Play(town.visit(number).1)
  for move in moves(text) { expect play.step(move) }
  play
}

// Each choice picks one of the steps that are allowed, until there are none.
pub fn wandered(number: Int, choices: [u8]) -> Play {
  var play = played(number, "")
  for choice in choices {
    allowed = rules.allowed_moves(play.level.street, play.position())
    if allowed.is_empty() { break }
    expect play.step(allowed[Int(choice) % allowed.size])
  }

  play
}

// Plays moves on a page by its keys, starting with the first guardian chosen.
pub fn walk(tab: test_tabs.BrowserTab, text: Str) { press_moves(tab, moves(text)) }

pub fn press_moves(tab: test_tabs.BrowserTab, route: [Move]) {
  var chosen = 0
  for move in route {
    if move.guardian != chosen { tab.press("x") }
    chosen = move.guardian
    tab.press(move.direction.name)
  }
}
