import ./sketch
import ./testing/plays { played, wandered }
import ./town { StreetNumber }

// The thieves after each turn of standing still, if that brings them all home. No thief has 1,000
// ways to stand, so after that he never will.
fn way_by_model(street: Street, still: Position) -> List<List<Thief>>? {
  if rules.outcome(street, still) != :underway { return none }
  var turns = List<List<Thief>>(), thieves = copy still.thieves
  for _ in 0..1000 {
    thieves = thieves.map(thief => rules.moved(street, still, thief))
    turns.push(copy thieves)
    if thieves.any(it => street.ground(it.at) == :way_out) { return none }
    if thieves.all(it => street.ground(it.at) == :elders and it.sack == []) { return turns }
  }

  none
}

// Tries every list of steps.
fn can_be_kept_to(street: Street, start: Position, way: [List<Thief>]) -> Bool {
  var positions = Set.of([start])
  for thieves in way {
    var next = Set<Position>()
    for position in positions {
      for move in plays.moves("1^>v< 2^>v<") {
        after = after_turn(street, position, move) else continue
        if after.thieves.map(it => it.at) == thieves.map(it => it.at) { next.add(after) }
      }
    }

    positions = next
  }

  positions.size > 0
}

fn expect_run_as_modeled(street: Street, start: Position) {
  found = find(street, start)?.moves
  way = way_by_model(street, start) else {
    expect found is none
    return
  }

  moves = found else {
    expect not can_be_kept_to(street, start, way)
    return
  }

  expect moves.size == way.size
  for turn, thieves in way {
    expect rules.after_turns(street, start, moves[..turn + 1])?.thieves == thieves
  }
}

test "a run is found just where the model has one, wherever a player has wandered" (
  number: StreetNumber,
  choices: List<u8>,
) {
  set_time_limit(120s)
  play = wandered(number, choices)
  for position in play.positions { expect_run_as_modeled(play.layout.street, position) }
}

test "and along each designed street's solution, and a step off it" {
  number = each(1..=town.designs.size)
  play = played(number, town.designs[number - 1].solution)
  street = play.layout.street
  for position in play.positions {
    for move in rules.allowed_steps(street, position) {
      expect_run_as_modeled(street, after_turn(street, position, move) else panic("it's allowed"))
    }
  }
}

fn would_get_home(drawing: Str) -> Bool {
  (street, start) = sketch.read(drawing) else panic("a bad sketch")
  way_if_left_alone(street, start) is not none
}

test "left alone, a thief gets home by way of signs, walls and a guardian that stands still" {
  expect would_get_home("1> b1 v.\nZ+ .. EE")
  expect would_get_home("EE 1> b1 {each("##", "Z+")}")
  expect would_get_home("b1 1> EE")
}

test "he doesn't if he'd go round for ever, miss a door, or pass through a way out" {
  expect not would_get_home(each("1> b1 ..\nEE .. ..", "1> .. EE b1", "EE 1> b1 ::"))
}

test "two thieves both have to get home" {
  expect would_get_home("1> b1 EE b2 .. 2<")
  expect not would_get_home(each("1> b1 EE b2 .. 2^", "1^ b1 EE b2 .. 2<"))
}

test "a run may swing a sign that he has yet to reach, if it comes right round in time" {
  (street, start) = sketch.read("""
    ## ## ## ## ## ## ## ## ## .. Z+
    1> .. .. .. .. .. .. .. .. v. ::
    ## ## ## ## ## ## ## ## ## b1 ##
    ## ## ## ## ## ## ## ## ## EE ##
    """)
    else panic("a bad sketch")
  expect find(street, start) is none

  var nearer = copy start
  nearer.thieves[0].at.column = 2
  expect find(street, nearer)?.moves is some(moves) and moves[..7] == plays.moves("<><><><")
}

test "a Zangbeto that has to turn him back is there when he comes" {
  (street, start) = sketch.read("""
    ## ## ## ## ## .. ##
    EE b1 1> .. .. Z+ ::
    """)
    else panic("a bad sketch")
  expect find(street, start) is none

  var nearer = copy start
  nearer.thieves[0].at.column = 3
  expect find(street, nearer)?.moves is some(moves) and moves.size == 6
}

// Of some 600,000 random crowded streets in which the thief would get home alone, eleven took the
// search to its limit. This is the most crowded of them.
test "the search gives up, and makes no offer, when its effort is spent" {
  (street, start) = sketch.read("""
    ## ## ## ## B# ## ## ## ::
    ## Z- .. 1> b1 v. >. >. ##
    ## >. v. <. <. .. <. .. ##
    ## ^. v. v. v. >. ^. >. ##
    ## Z+ .. .. >. ^. ^. <. ##
    ## <. .. .. >. ^. .. v. ##
    ## ^. v. .. .. ^. .. >. ##
    ## ^. EE ^. <. .. .. ^. ##
    ## ## ## ## ## ## ## ## ##
    """)
    else panic("a bad sketch")
  expect way_if_left_alone(street, start) is not none and find(street, start) is none

  play = played(9, "><")
  way = way_if_left_alone(play.layout.street, play.position()) else panic("he'd get home")
  expect pacing.search(play.layout.street, play.position(), way, 5) is none
  expect pacing.search(play.layout.street, play.position(), way, effort) is not none
}
