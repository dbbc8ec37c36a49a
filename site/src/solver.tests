import ./grid { Direction }
import ./sketch
import ./testing/plays { Designed, wandered }
import ./town

// Tries every list of moves, shortest first.
fn fewest_by_brute_force(street: Street, start: Position, limit: Int) -> Int? {
  var positions = Set.of([start])
  for steps in 0..=limit {
    var next = Set<Position>()
    for position in positions {
      if rules.is_solved(street, position) { return steps }
      for guardian in 0..position.guardians.size {
        for direction in Direction.all {
          next.add(rules.after_turn(street, position, Move { guardian, direction }) else continue)
        }
      }
    }

    positions = next
  }

  none
}

fn small_street(first: Direction, second: Direction) -> (Street, Position) {
  sketch.read("""
    ## ## :: ## ##
    Z+ .. .. .. ##
    1> .. {first.mark}. b1 ##
    .. .. .. Z- ##
    EE .. {second.mark}. .. ::
    """)
    else panic("a bad sketch")
}

test "the search finds a solution exactly as short as brute force does" {
  (street, start) = small_street(Direction.all[each(0..4)], Direction.all[each(0..4)])
  limit = each(9, 10, 12)
  found = solve(street, start, Limits { steps: limit, effort: 100_000 })
  expect found?.size == fewest_by_brute_force(street, start, limit)
  if found is some(moves) {
    expect rules.after_turns(street, start, moves) is some(end) and rules.is_solved(street, end)
  }
}

test "the search gives up when its effort is spent" {
  (street, start) = small_street(:right, :left)
  expect solve(street, start, Limits { effort: 5 }) is none
  expect solve(street, start, Limits { effort: 5000 }) is not none
}

test "a search that ran out because it couldn't look far enough rules nothing out" {
  level = town.visit(each(1..=12)).1
  limits = Limits { steps: level.par() - 1, effort: 100_000 }
  finding = search(level.street, level.start, limits)
  expect finding is :ran_out(_) and not finding.rules_out_a_win(level.street, level.start)
}

test "a search that ran out with nothing to cut it short is believed" (
  number: Designed,
  choices: List<u8>,
) {
  set_time_limit(120s)
  var play = wandered(number, choices)
  if play.outcome() != :underway { play.undo() }
  finding = search(play.layout.street, play.position(), Limits { steps: 9999, effort: 1000 })
  expect finding.rules_out_a_win(play.layout.street, play.position()) == (finding is :ran_out(_))
}
