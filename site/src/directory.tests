import json
import test_tabs { BrowserTab, becomes_true, css, open_tab }
import ./testing/player { go_to_street, name_shown, score_shown, verdict_shown, walk }

with test_tabs

test "a solved street is remembered, and the game carries on after it" {
  walk(open_tab("/"), ">>><<")
  tab = open_tab("/")
  expect name_shown(tab) == "Twice Round"
  tab.click("Streets")
  expect tab.has_text(css(".tally"), "1 street solved.")
  expect tab.texts(css(".numeral")) == List.filled_by(42, i => "{i + 1}")
  expect tab.texts(css(".solved .numeral")) == ["1"]
  tab.click("Street 1, solved in 5 steps, par 5")
  expect name_shown(tab) == "One Good Turn"
}

test "only par earns a star, and a slower night doesn't take it away" {
  // This way blocks the thief once, and keeps him waiting under the sign.
  slow = "^><><v^"
  tab = open_tab("/?street=2")
  for (route, stars) in [(slow, 0), ("^><v^^", 1), (slow, 1)] {
    tab.press("r")
    walk(tab, route)
    tab.click("Streets")
    expect tab.count(css(".solved")) == 1 and tab.count(css(".star")) == stars
    tab.click("Close")
  }

  player.see_home(tab)
  expect verdict_shown(tab) == "There is a way that's 1 step shorter."
}

test "two tabs keep each other's progress" {
  (first, second) = (open_tab("/?street=1"), open_tab("/?street=2"))
  walk(first, ">>><")
  walk(second, "^><v^^")
  walk(first, "<")
  second.click("Streets")
  expect second.texts(css(".solved .numeral")) == ["1", "2"]
}

test "any street can be opened by its number, but no other number" {
  tab = open_tab("/")
  tab.click("Streets")
  for wrong in ["", "0", "10000", "soon"] {
    tab.type(css("input"), wrong)
    expect tab.is_disabled("Go")
  }

  tab.type(css("input"), "9999")
  tab.click("Go")
  expect tab.texts(css(".address")) == ["No. 9999 · The Long Night"]
  expect tab.count(css("dialog")) == 0
}

test "looking at the board leaves the street as it was" {
  tab = open_tab("/")
  tab.press("right")
  tab.click("Streets")
  tab.press("right")
  tab.click("Street 1, begun, not yet solved")
  expect score_shown(tab) == "1 step · par 5"
}

test "a damaged save is treated as a new game" {
  tab = open_tab("/")
  tab.store(:local, "progress", each("[", `{"last_solved":-4}`))
  expect name_shown(open_tab("/")) == "One Good Turn"
}

test "a seeded street paints its haircut, even if it ends a row or is far ahead" {
  set_time_limit(120s)
  tab = open_tab("/")
  for number in [37, 38, 39, 40, 41, 42, 500] {
    tab.visit("/?street={number}")
    player.press_moves(tab, town.visit(number).1.solution)
  }

  tab.click("Streets")
  expect tab.texts(css(".solved .numeral")) == ["37", "38", "39", "40", "41", "42", "500"]
  expect tab.count(css(".star")) == 7
  expect tab.texts(css(".numeral")) == List.filled_by(48, i => "{i + 1}") + ["500"]
}

test "with every street solved, the board draws those in sight, and scrolls to the last" {
  set_time_limit(120s)
  var achieved = progress.Progress {}
  for number in 1..=town.last_street { achieved.record(number, Score { steps: 20, par: 20 }) }
  tab = open_tab("/")
  tab.store(:local, "progress", json.encode(achieved))
  tab.click("Streets")
  expect tab.has_text(css(".tally"), "9,999 streets solved.") and tab.count(css(".entry")) < 300
  tab.scroll_by(css(".contents"), 0.0, 1_000_000.0)
  expect becomes_true(2s, () => tab.texts(css(".solved .numeral")).last() == "9999")
}

fn marked_begun(tab: BrowserTab) -> List<Text> { tab.texts(css(".entry:has(.begun) .numeral")) }

test "a street that's been stepped in is begun, and one that's only been opened isn't" {
  tab = open_tab("/?street=6")
  tab.set_storage_full(each(false, true))
  walk(tab, "v")
  go_to_street(tab, 33)
  tab.click("Streets")
  expect marked_begun(tab) == ["6"] and tab.texts(css(".begun")) == ["begun"]
  expect tab.is_visible("Street 33, not yet solved")
  tab.click("Street 6, begun, not yet solved")
  tab.click("Restart")
  tab.click("Streets")
  expect marked_begun(tab) == []
}

test "a street that has ever been solved keeps its star, and isn't begun" {
  tab = open_tab("/?street=1")
  walk(tab, ">>><>")
  player.see_home(tab)
  tab.click(each("Dance again", "Undo", "Restart"))
  tab.reload()
  tab.click("Streets")
  expect marked_begun(tab) == [] and tab.texts(css(".entry:has(.star) .numeral")) == ["1"]
}

test "a seeded street that's begun is listed, however far ahead it is" {
  tab = open_tab("/?street=500")
  player.press_moves(tab, town.visit(500).1.solution[..1])
  tab.click("Streets")
  expect marked_begun(tab) == ["500"]
}

test "a street whose steps are damaged isn't begun" {
  walk(open_tab("/?street=6"), "v")
  tab = open_tab("/?street=8")
  walk(tab, ">>")
  saved = tab.stored(:local, "street/6") else panic("it wasn't saved")
  tab.store(:local, "street/6", each(saved.replace("[2]", "[0]"), "["))
  for key in ["street/0", "street/10000", "street/six"] { tab.store(:local, key, saved) }
  tab.click("Streets")
  expect marked_begun(tab) == ["8"]
}

test "an open board follows another tab, as it begins a street and solves it" {
  (watching, playing) = (open_tab("/?street=2"), open_tab("/?street=1"))
  watching.click("Streets")
  walk(playing, ">>><")
  expect marked_begun(watching) == ["1"]
  walk(playing, ">")
  expect marked_begun(watching) == []
}

test "each designed street has a haircut of its own, and seeded ones go round the first twelve" {
  tab = open_tab("/")
  tab.click("Streets")
  titles = tab.texts(css(".cut"))
  shapes = List.filled_by(36, i => tab.attribute(css("[href='?street={i + 1}'] path.hair"), "d"))
  expect Set.of(titles[..36]).size == 36 and Set.of(shapes).size == 36
  expect titles[36..] == titles[..6] and haircuts.sitter_for(49).haircut == :plateau
}
