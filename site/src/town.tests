import ./art/alphabet
import ./solver
import ./survey

test "every designed street is well formed, and nothing shorter than its par solves it" {
  set_time_limit(120s)
  (_, level) = visit(each(1..=designs.size))
  expect survey.flaws(level) == []
  limits = solver.Limits { steps: level.par(), effort: 1_000_000 }
  expect solver.solve(level.street, level.start, limits)?.size == level.par()
}

test "a street knows its name and its quarter" {
  (place, _) = visit(7)
  expect (place.number, place.name, place.quarter) == (7, "Market Gate", "Night Market")
}

test "every name can be painted" {
  expect designs.all(design => alphabet.can_paint(design.name))
  expect quarters.all(quarter => alphabet.can_paint(quarter.name))
}
