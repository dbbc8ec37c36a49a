// Games that are played by the rules alone, with no page.
import ../play { Play }
import ../rules { Move }
import ../sketch
import ../town

pub type Designed = Int where 1 <= it <= 36

pub fn moves(text: Str) -> List<Move> { sketch.read_moves(text) else panic("bad moves") }

pub fn played(number: Int, text: Str) -> Play {
  var play = Play(town.visit(number).1.layout())
  for move in moves(text) { expect play.step(move) }
  play
}

// Each choice picks one of the steps that are allowed, until there are none.
pub fn wandered(number: Int, choices: [u8]) -> Play {
  var play = played(number, "")
  for choice in choices {
    allowed = rules.allowed_steps(play.layout.street, play.position())
    if allowed.is_empty() { break }
    expect play.step(allowed[Int(choice) % allowed.size])
  }

  play
}
