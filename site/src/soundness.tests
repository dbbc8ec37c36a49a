import ./plan { Cell, Figure, Sack }
import ./testing/samples { plan_of }
import ./town

test "every designed street is sound" { expect faults(plan_of(each(1..=town.designs.size))) == [] }

test "a blank yard lists all that it lacks" {
  expect faults(Plan.blank(5, 5)) == [
    "The elders' mat is missing.",
    "There's no way out.",
    "There's no Zangbeto.",
    "The thief in white is missing.",
  ]
}

// Columns and rows are counted from 1 here, as they are for the painter.
fn street_one_with(column: Int, row: Int, ground: Ground, figure: Figure? = none) -> List<Text> {
  var plan = plan_of(1)
  plan.set(Square { column: column - 1, row: row - 1 }, Cell { ground, figure })
  faults(plan)
}

test "ground that's out of place is named" {
  expect street_one_with(1, 1, :elders) == ["The elders have more than one mat."]
  expect street_one_with(4, 4, :way_out) == ["A way out isn't on the edge."]
  for (column, row) in [(1, 2), (2, 1), (7, 2), (2, 5)] {
    expect street_one_with(column, row, :road) == ["Road or a doorstep is on the edge."]
    expect street_one_with(column, row, each(:water, :tree, :way_out)) == []
  }
}

test "a shop needs one front, one doorstep beside it, and its thing in one sack" {
  expect street_one_with(7, 4, :house) == ["The barber's shop is missing."]
  expect street_one_with(4, 4, :door(:phones)) == ["The phone repairer's shop is missing."]
  expect street_one_with(5, 4, :shop(:barber)) == ["The barber's shop appears more than once."]
  expect street_one_with(4, 4, :door(:barber)) == ["The barber's doorstep appears more than once."]
  expect street_one_with(6, 4, :road) == ["The barber's shop needs its doorstep beside it."]
  expect street_one_with(1, 1, :shop(:tailor))
    == ["The tailor's shop needs its doorstep beside it.", "Nobody carries the tailor's wax cloth."]
  expect street_one_with(4, 4, :road, figure: :thief(:blue, :up, Sack { barber: true }))
    == ["More than one thief carries the barber's clippers."]
  expect street_one_with(4, 4, :road, figure: :thief(:blue, :up, Sack { studio: true }))
    == ["The photographer's shop is missing."]
}

test "figures that are amiss are named" {
  expect street_one_with(4, 4, :road, figure: :guardian(:counterclockwise)) == []
  expect street_one_with(4, 4, :road, figure: :guardian(:clockwise))
    == ["Two Zangbeto have the same spin."]
  expect street_one_with(3, 2, each(:water, :tree), figure: :guardian(:clockwise))
    == ["A sign, a Zangbeto or a thief isn't on road."]
  expect street_one_with(3, 3, :road, figure: :thief(:blue, :up, Sack { barber: true }))
    == ["The thief in white is missing."]
  expect street_one_with(4, 4, :road, figure: :thief(:blue, :up, Sack {}))
    == ["The thief in blue carries nothing."]
  expect street_one_with(4, 4, :road, figure: :thief(:white, :up, Sack {}))
    == ["There's more than one thief in white.", "The thief in white carries nothing."]
  expect street_one_with(4, 4, :road, figure: :sign(:up, :blue))
    == ["The blue pole has to join exactly two signs."]
}

test "a pole can't join three signs" {
  var plan = plan_of(19)
  plan.set(Square { column: 1, row: 2 }, Cell { ground: :road, figure: :sign(:up, :yellow) })
  expect faults(plan) == ["The yellow pole has to join exactly two signs."]
}
