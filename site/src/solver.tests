import ./grid { Direction }
import ./sketch

// Tries every list of moves, shortest first.
fn fewest_by_brute_force(street: Street, start: Position, limit: Int) -> Int? {
  var positions = Set.of([start])
  for steps in 0..=limit {
    var next = Set<Position>()
    for position in positions {
      if rules.is_solved(street, position) { return steps }
      for guardian in 0..position.guardians.size {
        for direction in Direction.all {
          next.add(rules.after_turn(street, position, Move { guardian, direction }) else continue)
        }
      }
    }

    positions = next
  }

  none
}

fn small_street(first: Direction, second: Direction) -> (Street, Position) {
  sketch.read("""
    ## ## :: ## ##
    Z+ .. .. .. ##
    1> .. {first.mark}. b1 ##
    .. .. .. Z- ##
    EE .. {second.mark}. .. ::
    """)
    else panic("a bad sketch")
}

test "the search finds a solution exactly as short as brute force does" {
  (street, start) = small_street(Direction.all[each(0..4)], Direction.all[each(0..4)])
  limit = each(9, 10, 12)
  found = solve(street, start, Limits { steps: limit, effort: 100_000 })
  expect found?.size == fewest_by_brute_force(street, start, limit)
  if found is some(moves) {
    expect rules.after_turns(street, start, moves) is some(end) and rules.is_solved(street, end)
  }
}

test "the search gives up when its effort is spent" {
  (street, start) = small_street(:right, :left)
  expect solve(street, start, Limits { effort: 5 }) is none
  expect solve(street, start, Limits { effort: 5000 }) is not none
}
