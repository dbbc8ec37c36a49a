import ./testing/plays { played }
import ./town

test "five thousand steps can all be undone" {
  // The thief bounces between the sign and the elders while the guardian paces.
  var play = played(8, ">>" + "v^".repeat(2499))
  expect play.steps == 5000
  for _ in 0..5000 { play.undo() }
  expect play.steps == 0 and play.position() == play.layout.start
}

test "a new step replaces those that were undone" {
  var play = played(1, ">>>")
  play.undo()
  play.undo()
  play.redo()
  expect play.position() == played(1, ">>").position()
  expect play.step(Move { guardian: 0, direction: :left })
  expect play == played(1, ">><")
}

test "an escape ends the street until it's undone" {
  var play = played(1, "><><")
  expect play.outcome() == :escaped
  expect not play.step(Move { guardian: 0, direction: :right })
  play.undo()
  expect play.outcome() == :underway
}

// run.tests checks which runs are offered.
test "a run adds the steps that were offered, in place of any that were undone" {
  number = each(1..=town.designs.size)
  var before = played(number, town.designs[number - 1].solution)
  for _ in 0..=before.steps {
    var play = copy before
    expect play.let_run() == (before.offered_run() is not none)
    match before.offered_run() {
      some(offer) => expect play.moves == before.moves[..before.steps] + offer.moves
        and play.outcome() == :solved
      none => expect play == before
    }

    before.undo()
  }
}
