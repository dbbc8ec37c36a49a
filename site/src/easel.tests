import ./grid
import ./level
import ./name { Name }
import ./plan { Cell }
import ./testing/plays { moves }
import ./testing/samples { plan_of }

fn par(draft: Draft) -> Int? { draft.win?.par() }

test "the shortest win is kept, and only a win counts" {
  var draft = Draft("Twice Round", plan_of(2))
  expect not draft.record_win(moves(each("", "^><v^", "^><v^^^"))) and par(draft) is none
  for (route, best) in [("^><><v^", 7), ("^><v^^", 6), ("^><><v^", 6)] {
    expect draft.record_win(moves(route)) and par(draft) == best
  }
}

test "a win of 200 steps counts, and one of 201 doesn't" {
  (steps, route) = each((200, moves(samples.win_in_200)), (201, moves(samples.win_in_201)))
  var draft = Draft("Dawdling", plan_of(8))
  expect route.size == steps and level.wins(draft.plan.street(), draft.plan.start(), route)
  expect draft.record_win(route) == (steps == 200)
}

test "a plan that's unsound isn't won, even by steps that bring the thief home" {
  var plan = plan_of(1)
  plan.set(grid.Square { column: 0, row: 0 }, Cell { ground: :elders })
  var draft = Draft("Two Mats", plan)
  expect not draft.record_win(moves(">>><>"))
}

type Deed = rename(Bool) | switch_to(Bool) | win_slowly | win_quickly | undo | redo

// Each version has a name, a street, and the number of the change that last altered its street.
// A win belongs to that number.
test "an easel agrees with a list of versions" (deeds: List<Deed>) {
  var easel = Easel(Draft("A", plan_of(2)))
  var versions: List<(Name, Int, Int)> = [("A", 2, 0)], at = 0, best = Map<Int, Int>()
  for i, deed in deeds {
    (name, street, since) = copy versions[at]
    var next = copy versions[at]
    match deed {
      :rename(is_a) => next.0 = if is_a { "A" } else { "B" }
      :switch_to(is_first) => {
        next.1 = if is_first { 1 } else { 2 }
        if next.1 != street { next.2 = i + 1 }
      }
      :win_slowly | :win_quickly => {
        route = moves(if deed == :win_slowly { "^><><v^" } else { "^><v^^" })
        expect easel.record_win(route) == (street == 2)
        if street == 2 {
          best[since] = min(best.get(since) else route.size, route.size)
        }
      }
      :undo => {
        easel.undo()
        at = max(at - 1, 0)
      }
      :redo => {
        easel.redo()
        at = min(at + 1, versions.size - 1)
      }
    }

    if deed is :rename(_) | :switch_to(_) {
      easel.put(easel.draft.changed(next.0, plan_of(next.1)))
    }

    if (next.0, next.1) != (name, street) {
      versions = versions[..=at] + [next]
      at += 1
    }

    expect easel.draft.name == versions[at].0 and easel.draft.plan == plan_of(versions[at].1)
    expect par(easel.draft) == best.get(versions[at].2)
    expect (easel.can_undo(), easel.can_redo()) == (at > 0, at < versions.size - 1)
  }
}
