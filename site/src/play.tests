import ./helpers { played, wandered }
import ./town

type Designed = Int where 1 <= it <= 36

test "five thousand steps can all be undone" {
  // The thief bounces between the sign and the elders while the guardian paces.
  var play = played(8, ">>" + "v^".repeat(2499))
  expect play.steps == 5000
  for _ in 0..5000 { play.undo() }
  expect play.steps == 0 and play.position() == play.layout.start
}

test "a new step replaces those that were undone" {
  var play = played(1, ">>>")
  play.undo()
  play.undo()
  play.redo()
  expect play.position() == played(1, ">>").position()
  expect play.step(:step(0, :left))
  expect play == played(1, ">><")
}

test "an escape ends the street until it's undone" {
  var play = played(1, "><><")
  expect play.outcome() == :escaped
  expect not play.step(:step(0, :right))
  play.undo()
  expect play.outcome() == :underway
}

// The ticket's words, turn by turn. No thief has 1,000 ways to stand, so after that he never will.
fn run_by_model(play: Play) -> List<Position>? {
  if play.outcome() != :underway { return none }
  (street, still) = (play.layout.street, play.position())
  var turns = List<Position>(), thieves = copy still.thieves
  for _ in 0..1000 {
    thieves = thieves.map(thief => rules.moved(street, still, thief))
    turns.push(Position { ..copy still, thieves, is_running: true })
    if thieves.any(it => street.ground(it.at) == :way_out) { return none }
    if thieves.all(it => street.ground(it.at) == :elders and it.sack == []) { return turns }
  }

  none
}

fn expect_run_as_modeled(before: Play) {
  var play = copy before
  expected = run_by_model(before)
  expect before.can_run() == (expected is not none) and play.let_run() == (expected is not none)
  turns = expected else {
    expect play == before
    return
  }

  expect play.positions == before.positions[..before.steps + 1] + turns
  expect play.outcome() == :solved and play.steps == before.steps + turns.size
}

test "a run is offered and taken as the model says, wherever a player has wandered" (
  number: Designed,
  choices: List<u8>,
) {
  var play = wandered(number, choices)
  for _ in 0..=play.steps {
    expect_run_as_modeled(play)
    play.undo()
  }
}

test "and at each step of each designed street's solution" {
  number = each(1..=town.designs.size)
  var play = played(number, town.designs[number - 1].solution)
  for _ in 0..=play.steps {
    expect_run_as_modeled(play)
    play.undo()
  }
}
