import test_tabs
import ./draft { Draft }
import ./name { Name }
import ./parcel
import ./plan { Plan }
import ./play { Play }
import ./point { Point }
import ./rules { Move }
import ./sketch
import ./town

pub fn moves(text: Str) -> List<Move> { sketch.read_moves(text) else panic("bad moves") }

pub fn played(number: Int, text: Str) -> Play {
  var play = Play(town.visit(number).1.layout())
  for move in moves(text) { expect play.step(move) }
  play
}

// Each choice picks one of the steps that are allowed, until there are none.
pub fn wandered(number: Int, choices: [u8]) -> Play {
  var play = played(number, "")
  for choice in choices {
    allowed = rules.allowed_steps(play.layout.street, play.position())
    if allowed.is_empty() { break }
    expect play.step(allowed[Int(choice) % allowed.size])
  }

  play
}

// Plays moves on a page by its keys, starting with the first guardian chosen.
pub fn walk(tab: test_tabs.BrowserTab, text: Str) { press_moves(tab, moves(text)) }

pub fn press_moves(tab: test_tabs.BrowserTab, route: [Move]) {
  var chosen = 0
  for move in route {
    if move.guardian != chosen { tab.press("x") }
    chosen = move.guardian
    tab.press(move.direction.name)
  }
}

// The label of the button that lets the thieves run, if it's there.
pub fn run_offered(tab: test_tabs.BrowserTab) -> Text? { tab.texts(test_tabs.css(".run")).first() }

// Waits for the last thief to be drawn before the elders, and for the cheer.
pub fn see_home(tab: test_tabs.BrowserTab) {
  expect test_tabs.becomes_true(8s, () => tab.count(test_tabs.css(".applause")) == 1)
}

// Plays a route that wins, and waits for that to be drawn.
pub fn walk_home(tab: test_tabs.BrowserTab, text: Str) {
  walk(tab, text)
  see_home(tab)
}

pub fn steps_shown(tab: test_tabs.BrowserTab) -> Int {
  count = tab.texts(test_tabs.css(".score"))[0].cut(' ').0
  count.replace(",", "").to_int() else panic("that's no number")
}

// Where a figure is drawn, in a street whose squares are 100 across.
pub fn drawn_at(tab: test_tabs.BrowserTab, selector: Str) -> Point {
  place = tab.attribute(test_tabs.css(selector), "transform") else panic("it has no place")
  [x, y] = place["translate(".size..place.size - 1].words().list().filter_map(it => it.to_float())
    else panic("that's no place")
  Point { x, y }
}

// Opens a street from the barber's board, with no reload.
pub fn go_to_street(tab: test_tabs.BrowserTab, number: Int) {
  tab.click("Streets")
  tab.type(test_tabs.css("input"), "{number}")
  tab.click("Go")
}

pub fn plan_of(number: Int) -> Plan {
  level = town.visit(number).1
  Plan.copied(level.street, level.start)
}

pub fn sketched(drawing: Str) -> Plan {
  (street, start) = sketch.read(drawing) else panic("bad sketch")
  Plan.copied(street, start)
}

// Wins of street 8, either side of the longest that a painter may share.
pub const win_in_200 = ">>" + "v^".repeat(94) + "^^v^v^v^^v"
pub const win_in_201 = ">>v^^^v^^v" + "<>".repeat(93) + "^vv^^"

pub fn won(name: Name, plan: Plan, route: Str) -> Draft {
  var draft = Draft(name, plan)
  expect draft.record_win(moves(route))
  draft
}

// The ticket's first case.
pub fn mas_yard() -> Draft {
  plan = sketched("""
    ## ## ## ## ##
    ## Z- .. .. ##
    ## 1> .. >. ::
    ## .. .. t1 T#
    ## ## ## EE ##
    """)

  won("Ma's Yard 2", plan, ">><v^><")
}

// The ticket's sixth case, which the search gives up on.
pub fn long_way_round() -> Draft {
  plan = sketched("""
    ## ## :: ## ## ## :: ## ##
    :: .. v. .. Z+ .. v. .. ::
    ## .. 1v .. .. Z- 2v .. ##
    ## T# t2 .. EE .. b1 B# ##
    ## .. .. .. .. .. .. .. ##
    :: .. <1 .. v1 .. <. .. ::
    ## ## ## ## :: ## ## ## ##
    """)

  won("Crossed Paths", plan, win_in_25)
}

// Left alone, he's home in four turns. But the Zangbeto can't take two steps without swinging the
// sign, which sends him back toward `behind`.
pub fn best_left_alone(behind: Str) -> Plan {
  sketched("""
    ## ## ## ## ## ::
    ## ## ## Z+ .. ##
    {behind} 1> .. v. ## ##
    ## ## B# b1 ## ##
    ## ## ## EE ## ##
    """)
}

const twenty_steps = "2vv<><>v 1<><><v 2^ 1^ 2v^v^v"
pub const win_in_25 = "{twenty_steps} 1> 2^ 1>v^"
pub const win_in_24 = "{twenty_steps} 2^ 1>>v"

pub fn address_of(draft: Draft) -> Text { "/?painted={parcel.pack(draft)}" }

// All that the browser has saved.
pub fn all_saved(tab: test_tabs.BrowserTab) -> List<(Text, Text?)> {
  tab.stored_keys(:local).map(key => (key, tab.stored(:local, key)))
}

pub fn square(column: Int, row: Int) -> Text { test_tabs.css("#square-{column}-{row}") }

// What a screen reader is told is on a square of the draft.
pub fn on_square(tab: test_tabs.BrowserTab, column: Int, row: Int) -> Text {
  tab.name_of(square(column, row)).strip_prefix("Column {column}, row {row}: ")
    else panic("the square is misnamed")
}

pub fn paint(tab: test_tabs.BrowserTab, brush: Str, column: Int, row: Int) {
  tab.click(test_tabs.role(:radio, brush))
  tab.click(square(column, row))
}

pub fn open_workshop(number: Int) -> test_tabs.BrowserTab {
  tab = test_tabs.open_tab("/?street={number}")
  tab.click("Paint a street")
  tab
}

// Opens the workshop in a browser that has saved this parcel as its draft.
pub fn open_saved_draft(code: Str) -> test_tabs.BrowserTab {
  tab = test_tabs.open_blank_tab()
  tab.store(:local, "draft", "\"{code}\"")
  tab.visit("/?street=1&workshop=paint")
  tab
}

// Opens the workshop on a copy of a designed street.
pub fn open_copy(number: Int) -> test_tabs.BrowserTab {
  tab = open_workshop(number)
  tab.click("Copy {town.designs[number - 1].name}")
  tab
}

pub fn rename(tab: test_tabs.BrowserTab, name: Str) {
  tab.type("Name", name)
  tab.press("enter")
}
