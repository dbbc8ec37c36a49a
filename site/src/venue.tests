import test_tabs { css, open_tab, wait }
import ./testing/player { crier_says, name_shown, score_shown, steps_shown, verdict_shown, walk }
import ./testing/samples { address_of, long_way_round, mas_yard, plan_of, won }

with test_tabs

test "a painted street opens from its address, keeps its steps, and dances when it's solved" {
  tab = open_tab(address_of(mas_yard()))
  expect name_shown(tab) == "Ma's Yard 2" and score_shown(tab) == "0 steps · par 7"
  expect crier_says(tab) == "Next, the thief runs right."
  expect tab.stored_keys(:local) == []
  walk(tab, ">><")
  tab.visit("/")
  expect tab.address() == address_of(mas_yard()) and steps_shown(tab) == 3

  walk(tab, "v^><")
  wait(4s)
  expect verdict_shown(tab) == "Not one step wasted." and tab.count(css(".ribbon")) == 1
  expect open_tab("/").address() == "/?street=1"
  tab.click("Next street")
  expect tab.address() == "/?street=1" and steps_shown(tab) == 0
}

test "two addresses are two streets, even if only their names differ" {
  walk(open_tab(address_of(mas_yard())), ">>")
  expect steps_shown(open_tab(address_of(mas_yard().changed("Pa's Yard", mas_yard().plan)))) == 0
}

test "the par is the fewest steps, even if the address holds a longer way" {
  tab = open_tab(address_of(won("Twice Round", plan_of(2), "^><><v^")))
  expect score_shown(tab) == "0 steps · par 6"
}

test "where the search gives up, hints follow the painter home" {
  set_time_limit(120s)
  tab = open_tab(address_of(long_way_round()))
  expect score_shown(tab) == "0 steps · painter's par 25"
  for _ in 0..25 {
    tab.click("Hint")
    tab.click(css(".hinted"))
  }

  player.see_home(tab)
  expect verdict_shown(tab) == "You matched the painter."
}

test "a player who beats the painter is told" {
  set_time_limit(120s)
  tab = open_tab(address_of(long_way_round()))
  walk(tab, samples.win_in_24)
  player.see_home(tab)
  expect verdict_shown(tab) == "You beat the painter by 1 step!"
}

test "solving a painted copy of a street leaves all that's saved of the numbered ones alone" {
  walk(open_tab("/?street=2"), "^><v^^")
  tab = open_tab("/?street=1")
  walk(tab, ">>")
  before = player.all_saved(tab)
  tab.visit(address_of(won("One Good Turn", plan_of(1), ">>><>")))
  expect steps_shown(tab) == 0
  walk(tab, ">>><>")
  for key in ["z", "y", "r"] { tab.press(key) }
  expect player.all_saved(tab).filter(((key, _)) => not key.contains("painted")) == before
}

test "a name of 24 W's fits its signboard on a phone" {
  set_time_limit(120s)
  tab = test_tabs.open_blank_tab()
  tab.resize(390, 800)
  tab.visit(address_of(mas_yard().changed("W".repeat(24), mas_yard().plan)))
  (sign, name) = (tab.bounding_box(css(".name-plate")), tab.bounding_box(css("h2 .brush")))
  expect sign.x < name.x and name.x + name.width < sign.x + sign.width - 9.0
  expect not tab.overflows_horizontally(css("html"))
}
