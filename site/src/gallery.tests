import test_tabs { BrowserTab, css, open_tab }
import ./name { Name }
import ./parcel
import ./testing/painter
import ./testing/player { name_shown, steps_shown, walk }
import ./testing/samples { address_of, mas_yard }

with test_tabs

fn open_named(name: Name) -> BrowserTab {
  open_tab(address_of(mas_yard().changed(name, mas_yard().plan)))
}

fn listed(tab: BrowserTab) -> List<Text> { tab.texts(css(".street-name")) }

fn remove_from_board(tab: BrowserTab, name: Str) {
  tab.click("Remove {name}")
  tab.click("Remove")
}

test "a painted street is listed once it's stepped in, earns a star, and can be removed" {
  tab = open_named("Ma's Yard 2")
  tab.set_storage_full(each(false, true))
  tab.click("Streets")
  expect listed(tab) == []
  tab.click("Close")
  walk(tab, ">><")
  tab.click("Streets")
  expect listed(tab) == ["Ma's Yard 2"] and tab.texts(css(".painted .begun")) == ["begun"]
  tab.click("Ma's Yard 2, begun, not yet solved")

  player.walk_home(tab, "v^><")
  tab.click("Next street")
  tab.click("Streets")
  expect tab.is_visible("Ma's Yard 2, solved in 7 steps, par 7")
  expect (tab.count(css(".painted .star")), tab.count(css(".begun"))) == (1, 0)
  expect tab.has_text(css(".tally"), "0 streets solved.")

  remove_from_board(tab, "Ma's Yard 2")
  expect listed(tab) == []
  tab.click("Close")
  tab.back()
  expect name_shown(tab) == "Ma's Yard 2"
  expect steps_shown(tab) == 0 and tab.is_disabled("Redo")
  expect not player.all_saved(tab).any(((key, _)) => key.starts_with("painted"))
}

test "nothing is removed unless the player agrees, and then only that street" {
  walk(open_named("First"), ">")
  tab = open_named("Second")
  walk(tab, ">>")
  tab.click("Streets")
  tab.click("Remove Second")
  tab.click("Cancel")
  expect listed(tab) == ["Second", "First"] and steps_shown(tab) == 2
  remove_from_board(tab, "Second")
  expect listed(tab) == ["First"] and steps_shown(tab) == 0
  expect steps_shown(open_named("First")) == 1 and open_tab("/").address() == "/?street=1"
}

test "the newest comes first, and two tabs keep each other's streets, steps and scores" {
  (b, a, c) = (open_named("B"), open_named("A"), open_named("C"))
  watching = open_tab("/?street=1")
  watching.click("Streets")
  for way in ">><v^><".chars {
    for tab in [b, a] { walk(tab, "{way}") }
  }

  walk(c, ">")
  b.press("r")
  expect listed(watching) == ["C", "A", "B"]
  expect watching.texts(css(".entry:has(.star) .street-name")) == ["A", "B"]
  expect watching.texts(css(".entry:has(.begun) .street-name")) == ["C"]

  remove_from_board(watching, "C")
  expect listed(watching) == ["A", "B"] and steps_shown(c) == 1
  walk(c, ">")
  expect listed(watching) == ["C", "A", "B"] and steps_shown(open_named("C")) == 2
}

test "a slower night doesn't take a painted street's star away" {
  tab = open_tab(address_of(samples.won("Round", samples.plan_of(2), "^><v^^")))
  for (route, stars) in [("^><><v^", 0), ("^><v^^", 1), ("^><><v^", 1)] {
    tab.press("r")
    walk(tab, route)
    tab.click("Streets")
    expect tab.count(css(".painted .solved")) == 1 and tab.count(css(".star")) == stars
    tab.click("Close")
  }
}

test "matching or beating the painter earns the star" {
  set_time_limit(120s)
  tab = open_tab(address_of(samples.long_way_round()))
  walk(tab, each(samples.win_in_24, samples.win_in_25))
  tab.click("Streets")
  expect tab.count(css(".painted .star")) == 1
}

test "damage to one entry spoils no other, and redoing its win brings its score back" {
  walk(open_named("Whole"), ">")
  tab = open_named("Ma's Yard 2")
  walk(tab, ">><v^><")
  tab.store(:local, "painted/{parcel.pack(mas_yard())}", "[")
  expect listed_on_opening(tab) == ["Whole"]
  for key in ["z", "y"] { tab.press(key) }
  tab.click("Streets")
  expect tab.is_visible("Ma's Yard 2, solved in 7 steps, par 7")
}

fn listed_on_opening(tab: BrowserTab) -> List<Text> {
  tab.click("Streets")
  names = listed(tab)
  tab.click("Close")
  names
}

test "a shared street that another tab removes stays as it is, and a step lists it again" {
  playing = painter.share_copy(2)
  playing.click("Open")
  walk(playing, "^>")
  watching = open_tab("/?street=1")
  watching.click("Streets")
  remove_from_board(watching, "Twice Round")
  expect listed(watching) == [] and steps_shown(playing) == 2
  walk(playing, "<")
  expect watching.is_visible("Twice Round, begun, not yet solved")
  playing.reload()
  expect steps_shown(playing) == 3
}
