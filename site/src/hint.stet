// A hint is part of a whole winning route, so following hints always gets the thieves home.
import ./level { wins }
import ./play { Play }
import ./rules { Move }
import ./solver

pub type Hint = step(Move) | go_back(steps: Int)

// These keep the page from stalling. If the searches give up, a route that's known is used.
const most_searches = 8
const effort = 6000

// The first `own_steps` moves were the player's, and may wander. The rest waste nothing.
pub data Route { moves: List<Move> = [], own_steps: Int = 0 }

// A winning route from the start, which keeps as many of the player's steps as it can find a way
// to. `earlier` is the route that the last hint came from. It's dropped once the player has taken
// back any of their own steps in it, or hints would lead them through those again.
pub fn way_home(play: Play, earlier: Route) -> Route {
  claim wins(play.level.street, play.level.start, result.moves)

  // Hints don't change their mind while they're being followed, so the end gets nearer each time.
  spec is_followed = wins(play.level.street, play.level.start, earlier.moves)
    and earlier.own_steps <= play.steps <= earlier.moves.size
    and earlier.moves[..play.steps] == play.moves[..play.steps]
  claim if is_followed { result == earlier }

  (street, start) = (play.level.street, play.level.start)
  still_serves =
    steps_along(play, earlier.moves) >= earlier.own_steps and wins(street, start, earlier.moves)
  known = if still_serves { earlier } else { Route { moves: play.level.solution } }
  furthest_back = max(steps_along(play, known.moves), play.steps - most_searches) + 1
  for kept in reverse furthest_back..=play.steps {
    rest = solver.solve(street, play.positions[kept], solver.Limits { effort }) else continue
    moves = play.moves[..kept] + rest
    if wins(street, start, moves) { return Route { moves, own_steps: kept } }
  }

  known
}

// What the player should do next to follow a route. This is none once they're at its end.
pub fn along(play: Play, route: [Move]) -> Hint? {
  claim if result is some(:step(move)) {
    route[..play.steps] == play.moves[..play.steps] and route[play.steps] == move
  }

  claim if result is some(:go_back(steps)) {
    0 < steps <= play.steps and route[..play.steps - steps] == play.moves[..play.steps - steps]
  }

  // Nobody is sent back past a step that was right, or hints could go round in a circle.
  claim if result is some(:go_back(steps)) {
    route.get(play.steps - steps) != play.moves[play.steps - steps]
  }

  claim (result is none) == (route == play.moves[..play.steps])

  kept = steps_along(play, route)
  if kept < play.steps { :go_back(play.steps - kept) } else { :step(try route.get(kept)) }
}

// How far the player went before leaving the route.
fn steps_along(play: Play, route: [Move]) -> Int {
  var steps = 0
  while steps < play.steps and route.get(steps) == play.moves[steps] { steps += 1 }
  steps
}
