// Plays the page in any order beside a plain model, and reads the thieves' next steps back after
// everything that the player does.
import random
import test_tabs { BrowserTab, css, open_tab, wait }
import ./forecast { Forecast, foretell }
import ./level { Level }
import ./motion
import ./run
import ./street { Position }
import ./testing/player { crier_says, score_shown }
import ./testing/plays { Designed }
import ./town { StreetNumber }

with test_tabs

// A u8 picks one of the markers that are showing.
type Deed =
  | press_arrow(Direction)
  | press_marker(u8)
  | point_at_marker(u8)
  | focus_marker(u8)
  | look_away
  | switch
  | undo
  | redo
  | restart
  | let_run
  | ask_for_hint
  | follow_hint
  | open_street(StreetNumber)
  | glance_at(Designed)
  | reload
  | pause

// `undone` has the step that would be redone last in it. `left` has the steps that were taken and
// undone in each street that the player has been to.
data Model {
  number: StreetNumber,
  level: Level,
  taken: List<Move> = [],
  undone: List<Move> = [],
  leader: Int = 0,
  previewed: Direction? = none,
  left: Map<Int, (List<Move>, List<Move>)> = Map(),
}

fn Model.new(number: StreetNumber) -> Model { Model { number, level: town.visit(number).1 } }

fn Model.position(self) -> Position {
  rules.after_turns(@level.street, @level.start, @taken) else panic("each step was allowed")
}

fn Model.outcome(self) -> rules.Outcome { rules.outcome(@level.street, @position()) }

fn Model.halfway(self, direction: Direction) -> Position? {
  rules.after_guardian(@level.street, @position(), Move { guardian: @leader, direction })
}

// What's shown with no preview. promises.stet proves that it can come true.
fn Model.standing(self) -> List<Forecast> {
  foretell(@level.street, forecast.outlook(@level.street, @position()))
}

fn Model.marker(self, pick: u8) -> Direction? {
  ways = Direction.all.filter(way => @halfway(way) is not none)
  if ways.is_empty() { none } else { ways[Int(pick) % ways.size] }
}

fn Model.lead(edit self, guardian: Int) {
  @leader = guardian
  @previewed = none
}

fn Model.step(edit self, direction: Direction) {
  if @halfway(direction) is none { return }
  @taken.push(Move { guardian: @leader, direction })
  @undone = []
  @previewed = none
}

// run.tests checks the offer against a search of every list of steps.
fn Model.offered_run(self) -> List<Move>? { run.find(@level.street, @position())?.moves }

fn Model.let_run(edit self) {
  @taken.extend(@offered_run() else return)
  @undone = []
  @previewed = none
}

fn Model.undo(edit self) {
  move = @taken.pop() else return
  @undone.push(move)
  @lead(move.guardian)
}

fn Model.redo(edit self) {
  move = @undone.pop() else return
  @taken.push(move)
  @lead(move.guardian)
}

fn Model.open(edit self, number: StreetNumber) {
  @left[@number] = (@taken, @undone)
  (taken, undone) = @left.get(number) else ([], [])
  level = if number == @number { @level } else { town.visit(number).1 }
  self = Model { number, level, taken, undone, leader: taken.last()?.guardian else 0, left: @left }
}

fn perform(tab: BrowserTab, edit model: Model, deed: Deed) {
  match deed {
    :press_arrow(way) => {
      tab.press(way.name)
      model.step(way)
    }
    :press_marker(pick) => {
      way = model.marker(pick) else return
      tab.click("Step {way.name}")
      model.step(way)
    }
    :point_at_marker(pick) => {
      way = model.marker(pick) else return
      tab.hover(css("h1"))
      tab.hover("Step {way.name}")
      model.previewed = way
    }
    :focus_marker(pick) => {
      way = model.marker(pick) else return
      tab.focus("Streets")
      while not tab.is_focused("Step {way.name}") { tab.press("tab") }
      model.previewed = way
    }
    :look_away => {
      tab.hover(css("h1"))
      tab.focus("Streets")
      model.previewed = none
    }
    :switch => {
      tab.press("x")
      model.lead((model.leader + 1) % model.level.start.guardians.size)
    }
    :undo => {
      tab.press("z")
      model.undo()
    }
    :redo => {
      tab.press("y")
      model.redo()
    }
    :restart => {
      tab.press("r")
      while not model.taken.is_empty() { model.undo() }
      model.lead(0)
    }
    :let_run => {
      tab.press("f")
      model.let_run()
    }
    :ask_for_hint => _ = read_hint(tab, edit model)
    :follow_hint => follow_hint(tab, edit model)
    :open_street(number) => {
      player.go_to_street(tab, number)
      if number != model.number { model.open(number) }
      model.previewed = none
    }
    :glance_at(number) => {
      if number == model.number { return }
      tab.click("Streets")
      tab.click(css(".entry[href='?street={number}']"))
      tab.back()
      model.open(model.number)
    }
    :reload => {
      tab.reload()
      model.open(model.number)
    }
    // This is less than a turn takes to draw.
    :pause => wait(300ms)
  }
}

// The model takes the page's word for which hint it is. hint.tests checks that hints are good.
fn read_hint(tab: BrowserTab, edit model: Model) -> Hint? {
  tab.press("h")
  if model.outcome() == :solved { return none }
  [words] = tab.texts(css(".hint")) else panic("there's no hint")
  if words.words().list() is ["Go", "back", count, _] {
    return :go_back(count.to_int() else panic("that's no number"))
  }

  direction = Direction.all.first_where(way => words == "Try a step {way.name}.")
    else panic("that's no direction")
  guardian = model.level.start.guardians.find_where(it => {
    tab.count(css(".hinted.spin-{it.spin.name}")) == 1
  }) else panic("no marker is hinted")

  model.lead(guardian)
  :step(Move { guardian, direction })
}

fn follow_hint(tab: BrowserTab, edit model: Model) {
  match read_hint(tab, edit model) else return {
    :step(move) => {
      tab.click(css(".hinted"))
      model.step(move.direction)
    }
    :go_back(steps) => {
      tab.click(css("button.hint"))
      for _ in 0..steps { model.undo() }
      expect read_hint(tab, edit model) is some(:step(_))
    }
  }
}

table degrees(way: Direction) -> Int {
  :up    => 0
  :right => 90
  :down  => 180
  :left  => 270
}

// From the top left corner of a thief's square to his arrow.
table arrow_offset(way: Direction) -> (Int, Int) {
  :up    => (66, -14)
  :right => (112, 50)
  :down  => (50, 114)
  :left  => (-12, 50)
}

// Two arrows across the same edge take a lane each.
fn lane_offset(due: [Forecast], thief: Int, way: Direction) -> (Int, Int) {
  partner = due.get(1 - thief) else return (0, 0)
  (:run(other) | :turn_back(other)) = partner.intent else return (0, 0)
  at = due[thief].at
  if not [(at, way), (at.toward(way), way.opposite())].has((partner.at, other)) { return (0, 0) }

  lane = [-20, 20][thief]
  match (way, other) {
    (:left | :right, _) => (0, lane)
    (:down, :up) => (lane + 8, 0)
    (:up, :down) => (lane - 8, 0)
    else => (lane, 0)
  }
}

fn phrase(next: Forecast) -> Text {
  match next.intent {
    :run(way) => "runs {way.name}{if next.escapes { " and escapes" } else { "" }}"
    :turn_back(_) => "is turned back"
    :stay => "stays with the elders"
  }
}

fn expect_arrow(tab: BrowserTab, arrow: Str, next: Forecast) {
  (:run(way) | :turn_back(way)) = next.intent else {
    expect tab.count(css(arrow)) == 0
    return
  }

  shape = if next.intent is :run(_) { "onward" } else { "about-turn" }
  warning = if next.escapes { ".escaping" } else { ":not(.escaping)" }
  expect tab.attribute(css(arrow), "transform") == "rotate({degrees(way)})"
  expect tab.is_visible(css("{arrow}{warning} .{shape}"))
}

fn expect_next_steps(tab: BrowserTab, model: Model) {
  if model.outcome() != :underway {
    expect tab.count(css(".arrow, .foothold")) == 0
    expect crier_says(tab).contains(match model.outcome() {
      // placard.tests checks when the cheer comes.
      :solved if tab.count(css(".applause")) == 1 => "Everything is home."
      :solved if model.level.start.thieves.size == 2 => "The thieves run on."
      :solved => "The thief runs on."
      :escaped => "He has slipped away"
      else => "No Zangbeto has room"
    })

    return
  }

  now = model.position()
  shown = match model.previewed {
    some(way) => model.halfway(way) else panic("only a marker can be previewed")
    none => now
  }

  expect tab.count(css(".gust")) == shown.signs.count(sign => not now.signs.has(sign))
  due = if model.previewed is none { model.standing() } else { foretell(model.level.street, shown) }
  for i, next in due {
    expect_arrow(tab, ".next-step .runner-{i}", next)
    (:run(way) | :turn_back(way)) = next.intent else continue
    (offset, lane) = (arrow_offset(way), lane_offset(due, i, way))
    (x, y) = (offset.0 + lane.0, offset.1 + lane.1)
    expect tab.attribute(css(".next-step:has(.runner-{i})"), "transform")
      == "translate({100 * next.at.column + x}.0 {100 * next.at.row + y}.0)"
  }

  expect crier_says(tab).contains(match due.map(phrase) {
    [white, blue] => "Next, the thief in white {white}, and the one in blue {blue}."
    phrases => "Next, the thief {phrases[0]}."
  })

  expect_markers(tab, model)
}

// Each allowed step has a marker, which carries a thief's arrow just if the step would change it.
fn expect_markers(tab: BrowserTab, model: Model) {
  standing = model.standing()
  for way in Direction.all {
    marker = ".foothold[aria-label='Step {way.name}']"
    expect tab.is_visible(css(marker)) == (model.halfway(way) is not none)
    for i, next in foretell(model.level.street, model.halfway(way) else continue) {
      if next == standing[i] {
        expect tab.count(css("{marker} .runner-{i}")) == 0
      } else {
        expect_arrow(tab, "{marker} .runner-{i}", next)
      }
    }
  }
}

fn play_through(number: StreetNumber, deeds: [Deed]) -> Model {
  tab = open_tab("/?street={number}")
  tab.set_frame_rate(8)
  var model = Model(number)
  expect_next_steps(tab, model)
  for deed in deeds {
    perform(tab, edit model, deed)
    expect score_shown(tab)
      == "{model.taken.size.with_noun("step", "steps")} · par {model.level.par()}"
    expect tab.is_disabled("Redo") == model.undone.is_empty()
    expect (player.run_offered(tab) is not none) == (model.offered_run() is not none)
    expect_next_steps(tab, model)
  }

  // Once the drawing has caught up, and any dance is over, each thief is on his own square.
  wait(20s)
  expect crier_says(tab).contains("Everything is home.") == (model.outcome() == :solved)
  for i, pose in motion.scene_at([model.position()], 0.0).thieves {
    expect tab.attribute(css(".thief-{i}"), "transform") == "translate({pose.at.text()})"
  }

  model
}

type Deeds = List<Deed> where it.size <= 30

test "the next step is shown after any mix of deeds" (number: StreetNumber, deeds: Deeds) {
  set_time_limit(300s)
  _ = play_through(number, deeds)
}

// Generated lists seldom get far into a street, so here hints carry the player to its end.
test "the next step is shown all the way home, with a detour at each step" {
  set_time_limit(300s)
  number = each(4, 21, 31, 36, 75)
  var rng = random.new(number), deeds = List<Deed>()
  for _ in 0..town.visit(number).1.par() {
    pick = u8(rng.below(12))
    preview: Deed = if rng.chance(0.5) { :point_at_marker(pick) } else { :focus_marker(pick) }

    // A preview comes before each change, and mustn't outlast it.
    for change in [Deed.switch, :press_marker(pick), :undo, :redo, :undo, :follow_hint] {
      deeds.extend([preview, change])
    }
  }

  deeds.extend(List.filled(10, Deed.follow_hint))
  expect play_through(number, deeds).outcome() == :solved
}

// Nor do they often come to a run, so these begin where one is on offer.
test "and after any mix of deeds in and around a run" {
  set_time_limit(300s)
  (number, ways) = each((9, [Direction.right, :left][..]), (4, [Direction.right, :right, :up][..]))
  var rng = random.new(each(0..6)), deeds = ways.map(way => Deed.press_arrow(way))
  deeds.push(:let_run)
  for _ in 0..30 {
    pick = u8(rng.below(12))
    choices: List<Deed> = [
      :undo, :undo, :undo, :redo, :let_run, :press_marker(pick), :point_at_marker(pick),
      :follow_hint, :reload, :pause,
    ]
    deeds.push(choices[rng.below(choices.size)])
  }

  _ = play_through(number, deeds)
}

test "two thieves who cross the same edge each have a lane" {
  (number, route) = each((31, "<>"), (33, "2^^>v 1>^"), (39, "1v>v^ 2>"))
  var deeds = List<Deed>(), leader = 0
  for move in plays.moves(route) {
    if move.guardian != leader { deeds.push(:switch) }
    leader = move.guardian
    deeds.push(:press_arrow(move.direction))
  }

  due = play_through(number, deeds).standing()
  expect due[0].intent is :run(way) and lane_offset(due, 0, way) != (0, 0)
}
