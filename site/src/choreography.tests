import random
import ./grid { Direction }
import ./hint
import ./rules
import ./sketch
import ./survey { dance_flaw, positions_along }
import ./testing/plays { wandered }
import ./town { StreetNumber }

fn flaw_in_solution(number: StreetNumber) -> Text? {
  level = town.visit(number).1
  dance_flaw(positions_along(level, level.solution))
}

// test/every_street.stet does the same for each seeded street.
test "a dance starts and ends where the game did, and nobody jumps or collides" {
  expect flaw_in_solution(each(1..=town.designs.size)) == none
}

test "two guardians that circle side by side keep clear of each other" {
  expect flaw_in_solution(each(23, 34, 71, 682)) == none
}

test "a guardian gets clear of two thieves who close on its square from both sides" {
  expect flaw_in_solution(3947) == none
}

test "a route of the player's own dances as cleanly" (number: StreetNumber, choices: List<u8>) {
  set_time_limit(120s)
  play = wandered(number, choices)
  expect dance_flaw(play.positions) == none
  level = town.visit(number).1
  route = hint.guide(level, play, hint.Route {}).route
  expect dance_flaw(positions_along(level, route.moves)) == none
}

test "so does one that ends in a run" {
  number = each(1..=town.designs.size)
  var play = plays.played(number, town.designs[number - 1].solution)
  var earliest = copy play
  while play.steps > 0 {
    play.undo()
    if play.offered_run() is not none { earliest = copy play }
  }

  _ = earliest.let_run()
  expect dance_flaw(earliest.positions) == none
}

// The thieves turn at random, as if a sign hung everywhere, which makes for closer shaves than any
// real street does.
test "nobody collides in a crowded yard" (seed: u32) {
  set_time_limit(120s)
  var rng = random.new(seed)
  (yard, start) = sketch.read("""
    Z+ .. 1> ..
    .. .. .. ..
    2> .. Z- ..
    """)
    else panic("a bad sketch")
  var positions: List<Position> = [start]
  for turn in 0..200 {
    var now = copy positions[turn]
    for edit thief in now.thieves { thief.heading = Direction.all[rng.below(4)] }
    move = rng.choice(rules.allowed_steps(yard, now)) else break
    positions.push(rules.after_turn(yard, now, move) else panic("it's allowed"))
  }

  expect dance_flaw(positions) == none
}
