// What each thief is about to do, in the form that the page shows it.
import ./course
import ./grid { Square }
import ./rules { Intent, Move }
import ./street { Position, Street, Thief }

pub data Forecast { at: Square, intent: Intent, escapes: Bool }

pub fn foretell(street: Street, position: Position) -> List<Forecast> {
  position.thieves.map(thief => {
    intent = rules.intent(street, position, thief)
    escapes = intent is :run(way) and street.ground(thief.at.toward(way)) == :way_out
    Forecast { at: thief.at, intent, escapes }
  })
}

// The position to foretell from, while the player has yet to choose a step. There's no passing, so
// the street as it stands will do only if some step leaves the thieves to it. The next simplest
// thing is that the guardians get out of their way.
pub fn outlook(street: Street, position: Position) -> Position {
  moves = rules.allowed_steps(street, position)
  first = moves.first() else return position
  if moves.any(move => bears_out(street, position, move, position)) { return position }

  unguarded = Position { ..copy position, guardians: [] }
  if moves.any(move => bears_out(street, position, move, unguarded)) { return unguarded }
  rules.after_guardian(street, position, first) else panic("it's allowed")
}

// Whether, after this move, the thieves do what they would in the supposed position.
fn bears_out(street: Street, position: Position, move: Move, supposed: Position) -> Bool {
  rules.after_guardian(street, position, move) is some(halfway)
    and foretell(street, halfway) == foretell(street, supposed)
}

// The squares that a thief would run through if the guardians stood still.
pub fn trail(street: Street, position: Position, thief: Thief) -> List<Square> {
  course.of(street, position, thief).map(runner => runner.at)
}

// What the thieves are called on a street that has two.
pub const thief_names: List<Text> = ["the thief in white", "the one in blue"]

pub fn in_words(forecasts: [Forecast]) -> Text {
  match forecasts.map(deed) {
    [first, second] => "Next, {thief_names[0]} {first}, and {thief_names[1]} {second}."
    deeds => "Next, the thief {deeds.join(", ")}."
  }
}

fn deed(forecast: Forecast) -> Text {
  match forecast.intent {
    :run(way) if forecast.escapes => "runs {way.name} and escapes"
    :run(way) => "runs {way.name}"
    :turn_back(_) => "is turned back"
    :stay => "stays with the elders"
  }
}
