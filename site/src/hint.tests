import random
import test_tabs { css, open_tab }
import ./testing/player { score_shown, verdict_shown, walk }
import ./testing/plays { Designed, played, wandered }
import ./testing/samples
import ./town

test "from wherever a player has wandered, following the hints wins" (
  number: Designed,
  choices: List<u8>,
) {
  set_time_limit(120s)
  level = town.visit(number).1
  var play = wandered(number, choices), route = Route {}
  for asked in 0..100 {
    if play.outcome() == :solved { break }
    route = guide(level, play, route).route
    match along(play, route.moves) else panic("there's no hint") {
      :step(move) => expect play.step(move)
      :go_back(steps) => {
        expect asked == 0
        for _ in 0..steps { play.undo() }
      }
    }
  }

  expect play.outcome() == :solved
}

test "a hint keeps the player's own steps, if they can still win" {
  play = played(2, "v")
  expect along(play, guide(town.visit(2).1, play, Route {}).route.moves)
    == :step(Move { guardian: 0, direction: :right })
}

test "a hint can be had after twenty thousand steps" {
  play = played(8, ">>" + "v^".repeat(9999))
  expect along(play, guide(town.visit(8).1, play, Route {}).route.moves) is some(:step(_))
}

test "a hint chooses the guardian and marks its step, until that's taken" with test_tabs {
  tab = open_tab("/?street=21")
  tab.click("Hint")
  expect tab.attribute("Crimson Zangbeto, clockwise", "aria-pressed") == "true"
  expect tab.attribute(css(".hinted"), "aria-label") == "Step down"
  expect tab.texts(css(".hint")) == ["Try a step down."]
  tab.click("Step down")
  expect tab.count(css(".hinted")) == 0 and tab.count(css(".hint")) == 0
}

test "after an escape, a hint offers to go back to where it went wrong" with test_tabs {
  tab = open_tab("/")
  walk(tab, "><><")
  tab.press("h")
  expect tab.count(css(".reason")) == 0
  tab.click("Go back 3 steps")
  expect score_shown(tab) == "1 step · par 5"
  expect tab.texts(css(".hint")) == ["Try a step right."]
  walk(tab, ">><<")
  tab.press("h")
  expect tab.is_disabled("Hint") and tab.count(css(".hint")) == 0
}

test "after a restart, hints don't lead through the steps that were wasted" with test_tabs {
  tab = open_tab("/?street=2")
  walk(tab, "^><><")
  for key in ["h", "r"] { tab.press(key) }
  while not tab.is_disabled("Hint") {
    tab.click("Hint")
    tab.click(css(".hinted"))
  }

  expect score_shown(tab) == "6 steps · par 6"
}

test "whatever was hinted and undone before, hints take the fewest steps from where they begin" (
  number: Designed,
  seed: u32,
) {
  set_time_limit(120s)
  level = town.visit(number).1
  var rng = random.new(seed), play = played(number, ""), route = Route {}
  for _ in 0..3 {
    for _ in 0..8 {
      move = rng.choice(rules.allowed_steps(play.layout.street, play.position())) else break
      expect play.step(move)
    }

    route = guide(level, play, route).route
    for _ in 0..rng.below(play.steps + 1) { play.undo() }
  }

  route = guide(level, play, route).route
  if along(play, route.moves) is some(:go_back(steps)) {
    for _ in 0..steps { play.undo() }
  }

  shorter = solver.Limits { steps: route.moves.size - play.steps - 1, effort: 1_000_000 }
  expect play.outcome() == :solved
    or solver.solve(play.layout.street, play.position(), shorter) is none
}

test "a hint says that a street can't be won, when that's certain" with test_tabs {
  tab = open_tab("/?street=6")
  walk(tab, "v<")
  for _ in 0..2 {
    tab.click("Hint")
    expect tab.texts(css(".reason")) == ["This street can't be won from here."]
  }

  tab.click("Go back 1 step")
  expect tab.count(css(".reason")) == 0
  tab.reload()
  expect player.steps_shown(tab) == 1
}

test "a hint says only that it found no way, when its search gave up" with test_tabs {
  set_time_limit(120s)
  expect played(34, "1<> 2vv<><>v 1<><><v 2^ 1^ 2v^v^v^ 1>>v").outcome() == :solved
  tab = open_tab("/?street=34")
  tab.click("Crimson Zangbeto, clockwise")
  for key in ["left", "right", "h"] { tab.press(key) }
  expect tab.texts(css(".reason")) == ["No way home was found from here."]
  expect tab.is_visible("Go back 1 step")
}

// The search gives up on this street, since it hopes in vain for the short cut to the elders.
test "where a run is offered, a hint gives a step, even if its own search gives up" with test_tabs {
  set_time_limit(120s)
  plan = samples.sketched("""
    ## ## ## ## ## ## ## ## ::
    ## 1> .. .. .. .. b1 v. ##
    ## ## ## ## ## ## B# .. ##
    ## ## ## v. .. .. .. <. ##
    ## ## ## >. .. .. .. EE ##
    ## ## ## ## ## ## ## ## ##
    ## Z+ .. .. .. .. .. Z- ##
    ## ^. .. ^. .. ^. .. ^. ##
    ## ## ## ## ## ## ## ## ##
    """)

  tab = open_tab(samples.address_of(samples.won("Short Cut", plan, "><".repeat(8) + ">")))
  walk(tab, "2<")
  expect player.run_offered(tab) == "Let him run"
  for _ in 0..16 {
    tab.click("Hint")
    expect tab.count(css(".way-back")) == 0
    tab.click(css(".hinted"))
  }

  player.see_home(tab)
  expect verdict_shown(tab) == "You matched the painter."
}

test "partway through a run that's been undone, hints give steps, and win" with test_tabs {
  tab = open_tab("/?street=4")
  walk(tab, ">>^")
  for key in ["f", "z", "z"] { tab.press(key) }
  for _ in 0..2 {
    tab.click("Hint")
    tab.click(css(".hinted"))
  }

  player.see_home(tab)
  expect verdict_shown(tab) == "Not one step wasted."
}

test "with no room to step, a hint adds no words to its button" with test_tabs {
  tab = open_tab("/?street=19")
  walk(tab, ">v^v")
  tab.press("h")
  expect tab.count(css("button.hint")) == 1 and tab.count(css(".reason")) == 0
}
