// The streets that follow the designed ones. A street's number is its seed, so it's the same for
// everyone.
import random { Rng }
import ../forecast
import ../grid { Spin }
import ../level { Level }
import ../rules
import ../solver
import ./candidate { Candidate, Recipe }
import ./track { wander }

const least_par = 11

// Candidates are drawn until one is solved by the search, and is worth playing.
pub fn level_for(seed: Int) -> Level {
  var rng = random.new(seed)
  recipe = recipe_for(seed)
  loop {
    track = wander(edit rng, recipe.corners) else continue
    limits = solver.Limits { steps: track.squares.size + 1, effort: 1000 }
    candidate = Candidate.around(track, recipe, edit rng) else continue
    if not is_urgent(candidate) { continue }
    solution = solver.solve(candidate.street, candidate.start, limits) else continue
    level = Level.verified(copy candidate.street, copy candidate.start, solution) else continue
    if is_worth_playing(level) { return level }
  }
}

// The twists come round at different rates, so that neighboring streets differ.
fn recipe_for(seed: Int) -> Recipe {
  is_alone = seed % 4 == 1
  Recipe {
    spins: if is_alone { [Spin.all[seed / 4 % 2]] } else { [:clockwise, :counterclockwise] },
    corners: 5 - seed % 2,
    has_pole: seed % 3 == 0,
    has_lagoon: seed % 5 is 0 | 3,
    has_partner: seed % 4 == 3,
  }
}

// Left alone, a thief would get away.
fn is_urgent(candidate: Candidate) -> Bool {
  candidate.start.thieves.any(thief => {
    forecast.trail(candidate.street, candidate.start, thief)
      .any(at => candidate.street.ground(at) == :way_out)
  })
}

fn is_worth_playing(level: Level) -> Bool {
  movers = Set.of(level.solution.map(move => move.guardian))
  level.par() >= least_par
    and signs_changed(level) >= 3
    and movers.size == level.start.guardians.size
}

fn signs_changed(level: Level) -> Int {
  end = rules.after_turns(level.street, level.start, level.solution) else panic("it's verified")
  end.signs.count(sign => not level.start.signs.has(sign))
}

const landmarks: List<Text> = [
  "Mango", "Indigo", "Calabash", "Lantern", "Pirogue", "Cowrie", "Iroko", "Pepper", "Weaver",
  "Moonlit", "Drummer", "Hibiscus", "Palm Oil",
]

const ways: List<Text> = ["Lane", "Square", "Row", "Crossing", "Yard", "Corner", "Walk"]

pub fn name_for(seed: Int) -> Text {
  "{landmarks[seed % landmarks.size]} {ways[seed % ways.size]}"
}
