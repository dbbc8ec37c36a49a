// Finds a shortest solution by A* search. It only proposes: level.stet checks a solution, and
// dead_end.stet checks that there's none.
import ./dead_end { DeadEnd, a_trap_cannot_be_won, cannot_be_won, lucky_steps }
import ./rules { Move }
import ./street { Position, Street, Thief }

// `effort` is how many positions the search may look at before it gives up.
pub data Limits { steps: Int = 60, effort: Int }

// For a search that a player waits for, which mustn't stall the page.
pub const page_limits = Limits { effort: 6000 }

pub data Node { position: Position, steps: Int, came_by: (Int, Move)? }

// A search that runs out of positions to try gives those that it reached, with the steps to each.
pub type Finding = solution(List<Move>) | ran_out(Map<Position, Int>) | gave_up

pub fn solve(street: Street, start: Position, limits: Limits) -> List<Move>? {
  if search(street, start, limits) is :solution(moves) { moves } else { none }
}

pub fn search(street: Street, start: Position, limits: Limits) -> Finding {
  distances = thief_distances(street, thief_sources(street, start))
  var nodes: List<Node> = [Node { position: start, steps: 0, came_by: none }]
  var fewest_steps = Map<Position, Int>()

  // Each entry is the least that its whole solution could take, the part of that still to go, and
  // its node. The second breaks ties in favor of the positions that are nearest the end.
  var frontier = Heap.of([(0, 0, 0)], (a, b) => a < b)
  while frontier.pop((a, b) => a < b) is some((_, _, index)) {
    position = copy nodes[index].position
    if rules.is_solved(street, position) { return :solution(moves_to(index, nodes)) }
    if nodes.size > limits.effort { return :gave_up }

    steps = nodes[index].steps + 1
    for move in rules.allowed_steps(street, position) {
      next = rules.after_turn(street, position, move) else continue
      to_go = least_to_go(next, distances) else continue
      if steps + to_go > limits.steps { continue }
      edit fewest = fewest_steps.get_or_insert(next, limits.steps + 1)
      if fewest <= steps { continue }
      fewest = steps
      frontier.push((steps + to_go, to_go, nodes.size), (a, b) => a < b)
      nodes.push(Node { position: next, steps, came_by: (index, move) })
    }
  }

  :ran_out(fewest_steps)
}

// A search also runs out if every way home is too long for it, so its word isn't enough.
pub fn Finding.rules_out_a_win(self, street: Street, here: Position) -> Bool {
  claim if result { cannot_be_won(street, here) }

  :ran_out(reached) = self else return false
  positions = Set.of(reached.keys() + [here])
  evidence = DeadEnd { positions, strays: strays(street, here) }
  if not evidence.traps(street, here) { return false }
  proof a_trap_cannot_be_won(evidence, street, here)
  true
}

// The states of a thief that the search doesn't follow up, since no luck would get him home.
fn strays(street: Street, start: Position) -> Set<Thief> {
  sources = thief_sources(street, start)
  distances = thief_distances(street, sources)
  Set.of(sources.keys().filter(thief => not distances.has(thief)))
}

pub fn moves_to(last: Int, nodes: [Node]) -> List<Move> {
  var moves = List<Move>(), index = last
  while nodes[index].came_by is some((parent, move)) {
    moves.push(move)
    index = parent
  }

  moves.reversed()
}

// This is none if a thief can no longer get home, whatever the guardians do.
fn least_to_go(position: Position, distances: Map<Thief, Int>) -> Int? {
  var most = 0
  for thief in position.thieves { most = max(most, try distances.get(thief)) }
  most
}

// Each state that a thief might come to, with those that he might come to it from.
fn thief_sources(street: Street, start: Position) -> Map<Thief, List<Thief>> {
  var sources = Map.of(start.thieves, thief => (thief, List<Thief>()))
  var pending = copy start.thieves
  while pending.pop() is some(thief) {
    for next in lucky_steps(street, start, thief) {
      if not sources.has(next) { pending.push(copy next) }
      sources.get_or_insert(next, []).push(copy thief)
    }
  }

  sources
}

// How many turns a thief would need to get home if every sign and guardian were just where it was
// wanted. The real game is never quicker, which is what A* needs of an estimate.
fn thief_distances(street: Street, sources: Map<Thief, List<Thief>>) -> Map<Thief, Int> {
  var queue = sources.keys().filter(thief => street.ground(thief.at) == :elders)
  var distances = Map.of(queue, thief => (thief, 0))
  var done = 0
  while done < queue.size {
    thief = copy queue[done]
    distance = distances.get(thief) else panic("a queued thief has a distance")
    for source in sources.get(thief) else [] {
      if distances.has(source) { continue }
      distances[source] = distance + 1
      queue.push(source)
    }

    done += 1
  }

  distances
}
