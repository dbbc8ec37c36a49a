import ./helpers { played }

test "five thousand steps can all be undone" {
  // The thief bounces between the sign and the elders while the guardian paces.
  var play = played(8, ">>" + "v^".repeat(2499))
  expect play.steps == 5000
  for _ in 0..5000 { play.undo() }
  expect play.steps == 0 and play.position() == play.layout.start
}

test "a new step replaces those that were undone" {
  var play = played(1, ">>>")
  play.undo()
  play.undo()
  play.redo()
  expect play.position() == played(1, ">>").position()
  expect play.step(:step(0, :left))
  expect play == played(1, ">><")
}

test "an escape ends the street until it's undone" {
  var play = played(1, "><><")
  expect play.outcome() == :escaped
  expect not play.step(:step(0, :right))
  play.undo()
  expect play.outcome() == :underway
}
