import random
import test_tabs { css, open_tab }
import ./helpers { played, walk, wandered }

type Designed = Int where 1 <= it <= 36

test "from wherever a player has wandered, following the hints wins" (
  number: Designed,
  choices: List<u8>,
) {
  set_time_limit(120s)
  var play = wandered(number, choices), route = Route {}
  for asked in 0..100 {
    if play.outcome() == :solved { break }
    route = way_home(play, route)
    match along(play, route.moves) else panic("there's no hint") {
      :step(move) => expect play.step(move)
      :go_back(steps) => {
        expect asked == 0
        for _ in 0..steps { play.undo() }
      }
    }
  }

  expect play.outcome() == :solved
}

test "a hint keeps the player's own steps, if they can still win" {
  play = played(2, "v")
  expect along(play, way_home(play, Route {}).moves)
    == :step(Move { guardian: 0, direction: :right })
}

test "a hint can be had after twenty thousand steps" {
  play = played(8, ">>" + "v^".repeat(9999))
  expect along(play, way_home(play, Route {}).moves) is some(:step(_))
}

test "a hint chooses the guardian and marks its step, until that's taken" with test_tabs {
  tab = open_tab("/?street=21")
  tab.click("Hint")
  expect tab.attribute("Crimson Zangbeto, clockwise", "aria-pressed") == "true"
  expect tab.attribute(css(".hinted"), "aria-label") == "Step down"
  expect tab.texts(css(".hint")) == ["Try a step down."]
  tab.click("Step down")
  expect tab.count(css(".hinted")) == 0 and tab.count(css(".hint")) == 0
}

test "after an escape, a hint offers to go back to where it went wrong" with test_tabs {
  tab = open_tab("/")
  walk(tab, "><><")
  tab.press("h")
  tab.click("Go back 3 steps")
  expect tab.texts(css(".score")) == ["1 step · par 5"]
  expect tab.texts(css(".hint")) == ["Try a step right."]
  walk(tab, ">><<")
  tab.press("h")
  expect tab.is_disabled("Hint") and tab.count(css(".hint")) == 0
}

test "after a restart, hints don't lead through the steps that were wasted" with test_tabs {
  tab = open_tab("/?street=2")
  walk(tab, "^><><")
  for key in ["h", "r"] { tab.press(key) }
  while not tab.is_disabled("Hint") {
    tab.click("Hint")
    tab.click(css(".hinted"))
  }

  expect tab.texts(css(".score")) == ["6 steps · par 6"]
}

test "whatever was hinted and undone before, hints take the fewest steps from where they begin" (
  number: Designed,
  seed: u32,
) {
  set_time_limit(120s)
  var rng = random.new(seed), play = played(number, ""), route = Route {}
  for _ in 0..3 {
    for _ in 0..8 {
      move = rng.choice(rules.allowed_moves(play.level.street, play.position())) else break
      expect play.step(move)
    }

    route = way_home(play, route)
    for _ in 0..rng.below(play.steps + 1) { play.undo() }
  }

  route = way_home(play, route)
  if along(play, route.moves) is some(:go_back(steps)) {
    for _ in 0..steps { play.undo() }
  }

  shorter = solver.Limits { steps: route.moves.size - play.steps - 1, effort: 1_000_000 }
  expect play.outcome() == :solved
    or solver.solve(play.level.street, play.position(), shorter) is none
}
