// Letting him run, on the page. run.tests checks which runs are found.
import test_tabs { BrowserTab, becomes_true, css, open_tab, wait }
import ./draft { Draft }
import ./parcel
import ./plan { Plan }
import ./point { Point }
import ./testing/painter { finding_shown, standing_shown }
import ./testing/player {
  all_saved, crier_says, run_offered, score_shown, steps_shown, verdict_shown, walk,
}
import ./testing/plays
import ./testing/samples

with test_tabs

fn open_after(number: Int, route: Str) -> BrowserTab {
  tab = open_tab("/?street={number}")
  tab.set_frame_rate(10)
  walk(tab, route)
  tab
}

fn open_draft(plan: Plan) -> BrowserTab {
  painter.open_saved_draft(parcel.pack(Draft("Mine", plan)))
}

fn expect_solved(tab: BrowserTab, steps: Int) {
  expect steps_shown(tab) == steps and run_offered(tab) is none and tab.is_disabled("Redo")
  player.see_home(tab)
}

fn expect_no_run(tab: BrowserTab) {
  expect run_offered(tab) is none and tab.texts(css(".offer")).join("") == ""
  before = (tab.screen(), all_saved(tab))
  tab.press("f")
  expect (tab.screen(), all_saved(tab)) == before
}

fn stars(tab: BrowserTab) -> Int {
  tab.click("Streets")
  tab.count(css(".entry .star"))
}

test "it's offered once the signs are set, waits to be asked, and solves the street" {
  tab = open_after(1, "")
  for _ in 0..3 {
    expect_no_run(tab)
    tab.press("right")
  }

  wait(10s)
  expect run_offered(tab) == "Let him run" and steps_shown(tab) == 3
  expect tab.texts(css(".offer[role=status]")) == ["Let him run is on offer. Its key is F."]
  tab.click("Let him run")
  expect_solved(tab, 5)
  expect verdict_shown(tab) == "Not one step wasted."
  expect becomes_true(5s, () => tab.count(css(".dancing")) == 1)
  expect_no_run(tab)
  expect stars(tab) == 1
}

test "it isn't offered before or after an escape, and replaces what could be redone" {
  tab = open_after(1, ">><")
  expect crier_says(tab) == "Next, the thief runs right and escapes."
  expect_no_run(tab)
  tab.press("left")
  expect crier_says(tab).contains("He has slipped away") and steps_shown(tab) == 4
  expect_no_run(tab)
  tab.click("Restart")
  walk(tab, ">>><")
  for key in ["z", "f"] { tab.press(key) }
  expect_solved(tab, 5)
}

test "a run outlasts a reload, and is undone and redone a turn at a time" {
  tab = open_after(4, ">>^")
  wait(2s)
  before = (crier_says(tab), tab.attribute(css(".thief"), "transform"))
  tab.press("f")
  expect_solved(tab, 7)
  tab.reload()
  expect_solved(tab, 7)
  for steps in [6, 5, 4, 3] {
    tab.click("Undo")
    expect steps_shown(tab) == steps and run_offered(tab) == "Let him run"
  }

  wait(2s)
  expect (crier_says(tab), tab.attribute(css(".thief"), "transform")) == before
  for _ in 0..4 { tab.click("Redo") }
  expect_solved(tab, 7)
}

test "a run that ends over par earns no star" {
  tab = open_after(2, "^>^v^<")
  tab.click("Let him run")
  expect_solved(tab, 7)
  expect verdict_shown(tab) == "There is a way that's 1 step shorter."
  expect stars(tab) == 0
}

test "it comes and goes with the steps, and brings three things home" {
  tab = open_after(9, "><")
  expect run_offered(tab) == "Let him run"
  tab.press("down")
  expect_no_run(tab)
  tab.click("Undo")
  tab.click("Let him run")
  expect_solved(tab, 12)
  wait(20s)
  expect tab.count(css(".door.returned")) == 3
}

test "two thieves both have to get home, and on a phone the street stays where it is" {
  set_time_limit(120s)
  tab = test_tabs.open_blank_tab()
  tab.add_touch_screen()
  tab.resize(390, each(800, 600))
  tab.visit("/?street=32")
  walk(tab, "1<< 2^> 1v")
  expect_no_run(tab)
  before = (tab.bounding_box(css(".board")), tab.bounding_box(css(".page")))
  tab.tap("Step up")
  expect run_offered(tab) == "Let them run" and not tab.overflows_horizontally(css("html"))
  expect (tab.bounding_box(css(".board")), tab.bounding_box(css(".page"))) == before
  tab.tap("Let them run")
  expect_solved(tab, 10)
  expect stars(tab) == 1
}

test "a run wins a trial, and a painted street, and leaves the street that was copied alone" {
  tab = painter.open_copy(2)
  tab.click("Try it")
  walk(tab, "^>^v^<")
  tab.press("f")
  player.see_home(tab)
  expect verdict_shown(tab) == "That wins in 7 steps. Your street can be shared."
  tab.click("Back to the workshop")
  tab.reload()
  expect standing_shown(tab) == "This street has been won in 7 steps, and can be shared."
  tab.click("Share")
  tab.click("Open")
  expect score_shown(tab) == "0 steps · par 6"
  walk(tab, "^><v")
  tab.press("f")
  expect_solved(tab, 6)
  expect stars(tab) == 1 and tab.count(css(".painted .star")) == 1
  expect tab.is_visible("Street 2, not yet solved")
}

test "in a trial, a run's turns count toward the limit of 200 steps" {
  set_time_limit(120s)
  (route, verdict) = each(
    (samples.win_in_200, "That wins in 200 steps. Your street can be shared."),
    (samples.win_in_201, "That took 201 steps. A win of over 200 doesn't count."),
  )

  tab = painter.open_copy(8)
  tab.click("Try it")
  walk(tab, route.first_bytes(route.size - 2))
  tab.press("f")
  player.see_home(tab)
  expect verdict_shown(tab) == verdict
}

test "partway through a run that's been undone, the street can be finished by hand" {
  tab = open_after(1, ">>>")
  for key in ["f", "z"] { tab.press(key) }
  tab.visit("/")
  expect tab.address() == "/?street=1" and steps_shown(tab) == 4
  tab.press("left")
  tab.reload()
  expect_solved(tab, 5)
}

test "no run is offered where the only step would turn the thief back" {
  plan = samples.sketched("""
    ## ## ## ## ## ::
    ## ## Z+ B# ## ##
    ## 1> .. b1 EE ##
    ## ## ## ## ## ##
    ## ## ## ## ## ##
    """)

  tab = open_draft(plan)
  tab.click("Try it")
  expect crier_says(tab) == "Next, the thief is turned back."
  expect_no_run(tab)
}

// The green one takes this run's steps.
test "undoing a run's step leads the Zangbeto that took it" {
  tab = open_after(32, "1<< 2^> 1v^ 2<")
  tab.press("f")
  expect_solved(tab, 10)
  if each(true, false) { tab.reload() }
  tab.press("z")
  expect tab.attribute("Green Zangbeto, counterclockwise", "aria-pressed") == "true"
}

test "the help mentions it and its key, which rests while the help is open" {
  tab = open_after(1, ">>>")
  tab.click("How to play")
  expect tab.has_text(css("dialog"), "you can press “Let him run”, or F.")
  tab.press("f")
  expect steps_shown(tab) == 3
}

test "no run is offered where the Zangbeto would have to pass" {
  set_time_limit(120s)
  (number, route) = each((31, "<<<"), (8, ">>v^^^v^vv<<"), (2688, "1< 2v^v 1^v^v"))
  tab = open_after(number, route)
  expect steps_shown(tab) == plays.moves(route).size
  expect_no_run(tab)
}

// The Zangbeto's middle, where a square is 100, once the drawing has caught up.
fn zangbeto_at(tab: BrowserTab) -> Point {
  wait(1s)
  player.drawn_at(tab, ".guardian")
}

test "each turn of a run is a step of one square" {
  tab = open_after(9, "><")
  tab.press("f")
  tab.reload()
  for _ in 0..10 {
    before = zangbeto_at(tab)
    tab.press("z")
    expect zangbeto_at(tab).distance(before) == 100.0
  }

  expect steps_shown(tab) == 2
}

test "a street that only passing would win has no run, and can't be won" {
  (behind, finding) =
    each(("##", "There's a way home, and it's par 9."), ("::", "This street can't be won."))

  tab = open_draft(samples.best_left_alone(behind))
  tab.click("Find a way home")
  expect finding_shown(tab) == finding
  tab.click("Try it")
  expect_no_run(tab)
}
