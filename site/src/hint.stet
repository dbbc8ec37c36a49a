// A hint is part of a whole winning route, so following hints always gets the thieves home.
import ./dead_end { cannot_be_won }
import ./level { Layout, Level, wins }
import ./play { Play, positions_follow_from_moves }
import ./promises { all_are_home, replayed }
import ./rules { Move }
import ./solver

pub type Hint = step(Move) | go_back(steps: Int)

// This keeps the page from stalling. If the searches give up, a route that's known is used.
const most_searches = 8

// The first `own_steps` moves were the player's, and may wander. The rest waste nothing, unless
// they're a run's.
pub data Route { moves: List<Move> = [], own_steps: Int = 0 }

// `is_lost` means that the street certainly can't be won from where the player stands.
pub data Guidance { route: Route = Route {}, is_lost: Bool = false }

spec fn leads_home(layout: Layout, route: Route) -> Bool {
  replayed(layout.street, layout.start, route.moves) is some(end)
    and all_are_home(layout.street, end)
}

// A winning route from the start, which keeps as many of the player's steps as it can find a way
// to. `earlier` is the route that the last hint came from. It's dropped once the player has taken
// back any of their own steps in it, or hints would lead them through those again.
pub fn guide(level: Level, play: Play, earlier: Route) -> Guidance {
  require play.layout == level.layout()
  claim leads_home(play.layout, result.route)

  // Nobody is told that a street can't be won when it can.
  claim if result.is_lost { cannot_be_won(play.layout.street, play.position()) }

  // Nobody is sent back from where a run is on offer.
  claim if play.offered_run() is not none { along(play, result.route.moves) is some(:step(_)) }

  // Hints don't change their mind while they're being followed, so the end gets nearer each time.
  spec is_followed = wins(play.layout.street, play.layout.start, earlier.moves)
    and earlier.own_steps <= play.steps <= earlier.moves.size
    and earlier.moves[..play.steps] == play.moves[..play.steps]
  claim if is_followed { result.route == earlier }

  (street, start) = (play.layout.street, play.layout.start)
  still_serves =
    steps_along(play, earlier.moves) >= earlier.own_steps and wins(street, start, earlier.moves)
  known = if still_serves { earlier } else { Route { moves: level.solution } }
  furthest_back = max(steps_along(play, known.moves), play.steps - most_searches) + 1
  var is_lost = false
  proof positions_follow_from_moves(play, play.steps)
  for kept in reverse furthest_back..play.steps + 1 {
    invariant kept > play.steps or play.offered_run() is none

    finding = solver.search(street, play.positions[kept], solver.page_limits)
    if kept == play.steps { is_lost = finding.rules_out_a_win(street, play.position()) }
    if finding is :solution(rest) {
      moves = play.moves[..kept] + rest
      if wins(street, start, moves) {
        return Guidance { route: Route { moves, own_steps: kept }, is_lost }
      }
    }

    if kept == play.steps and route_by_run(play) is some(route) { return Guidance { route } }
  }

  Guidance { route: known, is_lost }
}

// The player's own steps, and then the run that's on offer.
fn route_by_run(play: Play) -> Route? {
  claim (result is none) == (play.offered_run() is none)
  claim if result is some(route) {
    leads_home(play.layout, route)
      and route.moves.size > play.steps
      and route.moves[..play.steps] == play.moves[..play.steps]
  }

  var ahead = copy play
  if not ahead.let_run() { return none }
  proof positions_follow_from_moves(ahead, ahead.steps)
  Route { moves: ahead.moves, own_steps: play.steps }
}

// What the player should do next to follow a route. This is none once they're at its end.
pub fn along(play: Play, route: [Move]) -> Hint? {
  claim if result is some(:step(move)) {
    route[..play.steps] == play.moves[..play.steps] and route[play.steps] == move
  }

  claim if result is some(:go_back(steps)) {
    0 < steps <= play.steps and route[..play.steps - steps] == play.moves[..play.steps - steps]
  }

  // Nobody is sent back past a step that was right, or hints could go round in a circle.
  claim if result is some(:go_back(steps)) {
    route.get(play.steps - steps) != play.moves[play.steps - steps]
  }

  claim (result is none) == (route == play.moves[..play.steps])

  kept = steps_along(play, route)
  if kept < play.steps { :go_back(play.steps - kept) } else { :step(try route.get(kept)) }
}

// How far the player went before leaving the route.
fn steps_along(play: Play, route: [Move]) -> Int {
  var steps = 0
  while steps < play.steps and route.get(steps) == play.moves[steps] { steps += 1 }
  steps
}
