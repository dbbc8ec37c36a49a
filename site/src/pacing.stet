// Looks for steps that keep the guardians busy, and the thieves on a given way. It only proposes,
// and run.stet checks what it finds.
import ./grid { Direction }
import ./rules { Move }
import ./solver { Node }
import ./street { Guardian, Position, Street, Thief }

// `way` has the thieves as they're to be after each number of steps, from none on. The search gives
// up once it has looked at `effort` positions.
pub fn search(street: Street, start: Position, way: [List<Thief>], effort: Int) -> List<Move>? {
  last_passed = start.signs.map(sign => {
    way.find_last_where(thieves => thieves.any(thief => thief.at == sign.at)) else -1
  })

  var nodes: List<Node> = [Node { position: start, steps: 0, came_by: none }]
  var seen = Set<(Int, List<Guardian>, List<Int>)>()

  // Each entry is the steps still to go, how far the street has been disturbed, and its node. So
  // the search goes as deep as it can, by the steps that leave things most nearly as they were.
  var frontier = Heap.of([(way.size - 1, (0, 0), 0)], (a, b) => a < b)
  while frontier.pop((a, b) => a < b) is some((to_go, _, index)) {
    if to_go == 0 { return solver.moves_to(index, nodes) }
    if nodes.size > effort { return none }

    (position, steps) = (copy nodes[index].position, nodes[index].steps + 1)
    for move in rules.allowed_steps(street, position) {
      next = rules.after_turn(street, position, move) else continue
      if next.thieves != way[steps] { continue }

      // It doesn't matter how a sign hangs, once no thief is to pass under it again.
      swings = List.filled_by(start.signs.size, i => {
        if last_passed[i] < steps {
          0
        } else {
          quarters(start.signs[i].points, next.signs[i].points)
        }
      })

      if not seen.add((steps, copy next.guardians, copy swings)) { continue }
      disturbance = (swings.count(it => it != 0), distance_walked(start, next))
      frontier.push((to_go - 1, disturbance, nodes.size), (a, b) => a < b)
      nodes.push(Node { position: next, steps, came_by: (index, move) })
    }
  }

  none
}

fn quarters(from: Direction, to: Direction) -> Int { (Int(to) - Int(from)).floor_mod(4) }

fn distance_walked(start: Position, now: Position) -> Int {
  var squares = 0
  for i, guardian in now.guardians { squares += guardian.at.distance(start.guardians[i].at) }
  squares
}
