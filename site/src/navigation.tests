// test/going_back.py tries Back and Forward in a browser that keeps its pages.
import test_tabs { css, open_tab }
import ./parcel
import ./testing/player { go_to_street, name_shown, score_shown, steps_shown, verdict_shown, walk }
import ./testing/samples { address_of, mas_yard }

with test_tabs

test "the address chooses the street" {
  tab = open_tab("/?street=14")
  expect name_shown(tab) == "Two on Watch"
  expect tab.texts(css(".address")) == ["No. 14 · Contrary Winds"]
}

test "an address that names both kinds of street goes by the painted one, even if it's damaged" {
  tab = open_tab("{address_of(mas_yard())}&street=5")
  expect name_shown(tab) == "Ma's Yard 2"
  tab.visit("/?street=5&painted={parcel.pack(mas_yard())}")
  expect name_shown(tab) == "Ma's Yard 2"

  tab.visit("/?street=5&painted=00")
  expect tab.is_visible("This street can't be opened.")
  for key in ["right", "f"] { tab.press(key) }
  expect player.all_saved(tab) == []
}

test "an address that names no street opens the first" {
  tab = open_tab("/?street={each("0", "-3", "ten", "", "99999999999999999999")}")
  expect name_shown(tab) == "One Good Turn" and tab.address() == "/?street=1"
}

test "an address with no street opens the one that was last stepped in" {
  tab = open_tab("/?street=6")
  walk(tab, "v")
  go_to_street(tab, 33)
  fresh = open_tab(each("/", "/?street=ten"))
  expect fresh.address() == "/?street=6" and steps_shown(fresh) == 1
}

test "a step in any tab chooses that street, and an undo or a redo doesn't" {
  (first, second) = (open_tab("/?street=6"), open_tab("/?street=8"))
  walk(first, "v")
  walk(second, ">")
  for key in ["z", "y"] { first.press(key) }
  expect open_tab("/").address() == "/?street=8"
  walk(first, "^")
  expect open_tab("/").address() == "/?street=6"
}

test "an address with no street passes over the last one only while it stands solved" {
  walk(open_tab("/?street=6"), "v")
  tab = open_tab("/?street=1")
  walk(tab, ">>><>")
  expect open_tab("/").address() == "/?street=2"
  tab.press(each("z", "r"))
  expect open_tab("/").address() == "/?street=1"
}

test "an address with no street goes by the old scores, if no last street can be read" {
  tab = test_tabs.open_blank_tab()
  tab.store(:local, "progress", `{"best":[[1,{"steps":5,"par":5}]],"last_solved":1}`)
  tab.store(:local, "last-street", each(none, "0", "10000", "["))
  tab.visit("/")
  tab.click("Streets")
  expect tab.address() == "/?street=2" and tab.is_visible("Street 1, solved in 5 steps, par 5")
}

test "an address with no street goes by the last step, whether it was painted or numbered" {
  (painted, numbered) = (open_tab(address_of(mas_yard())), open_tab("/?street=6"))
  walk(painted, ">")
  walk(numbered, "v")
  painted.press("z")
  expect open_tab("/").address() == "/?street=6"
  walk(painted, ">")
  expect open_tab("/").address() == address_of(mas_yard())
  painted.store(:local, "last-painted", each(`"00"`, "["))
  expect open_tab("/").count(css(".board")) == 1
}

test "the last designed street leads on to a seeded one, which can be solved at par" {
  tab = open_tab("/?street=36")
  player.walk_home(tab, town.designs[35].solution)
  tab.click("Next street")
  expect tab.texts(css(".address")) == ["No. 37 · The Long Night"]
  player.press_moves(tab, town.visit(37).1.solution)
  player.see_home(tab)
  expect verdict_shown(tab) == "Not one step wasted."
}

test "the last street of all leads round to the first" {
  set_time_limit(120s)
  tab = open_tab("/?street=9999")
  player.walk_home(tab, "1>v^<< 2^ 1> 2^ 1v^v^>")
  expect score_shown(tab) == "13 steps · par 13"
  tab.click("Next street")
  expect tab.address() == "/?street=1" and name_shown(tab) == "One Good Turn"
}

test "a painted street leads on to the first numbered one that's unsolved" {
  walk(open_tab("/?street=1"), ">>><>")
  walk(open_tab("/?street=4"), ">>^v^v^")
  tab = open_tab(address_of(mas_yard()))
  player.walk_home(tab, ">><v^><")
  tab.click("Next street")
  expect tab.address() == "/?street=2"
}
