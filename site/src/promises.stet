// What the game promises about every turn, on any street. These are worded apart from the helpers
// in rules.stet, so that a slip in one of those can't change the promise along with the code.
import ./forecast { Forecast, foretell, outlook }
import ./grid { Direction, Square, turned }
import ./rules { Move, after_guardian, after_turn }
import ./street { Position, Shop, Street, Thief }

spec fn distance(a: Square, b: Square) -> Int {
  (a.column - b.column).abs() + (a.row - b.row).abs()
}

pub spec fn nobody_touches(position: Position) -> Bool {
  every guardian in position.guardians {
    every thief in position.thieves { guardian.at != thief.at }
  }
}

pub spec fn guardians_are_apart(position: Position) -> Bool {
  every i, one in position.guardians {
    every j, other in position.guardians { i == j or one.at != other.at }
  }
}

pub spec fn all_are_home(street: Street, position: Position) -> Bool {
  every thief in position.thieves { street.ground(thief.at) == :elders and thief.sack.size == 0 }
}

spec fn one_got_away(street: Street, position: Position) -> Bool {
  any thief in position.thieves { street.ground(thief.at) == :way_out }
}

// Until the street has ended, a guardian may step anywhere that nothing is in its way.
pub spec fn is_allowed(street: Street, position: Position, move: Move) -> Bool {
  mover = position.guardians.get(move.guardian) else return false
  to = mover.at.toward(move.direction)
  not all_are_home(street, position)
    and not one_got_away(street, position)
    and street.ground(to) is not (:house | :tree | :shop(_) | :elders | :way_out)
    and (every sign in position.signs { sign.at != to })
    and (every guardian in position.guardians { guardian.at != to })
    and (every thief in position.thieves { thief.at != to })
}

// The way that a thief wants to go, among the signs of this position.
spec fn wanted_way(position: Position, thief: Thief) -> Direction {
  position.signs.first_where(sign => sign.at == thief.at)?.points else thief.heading
}

spec fn is_blocked(street: Street, position: Position, thief: Thief) -> Bool {
  ahead = thief.at.toward(wanted_way(position, thief))
  street.ground(ahead) is :house | :tree | :water | :shop(_)
    or (street.ground(ahead) == :elders and thief.sack.size > 0)
    or (any guardian in position.guardians { guardian.at == ahead })
}

spec fn has_arrived(street: Street, thief: Thief) -> Bool { street.ground(thief.at) == :elders }

spec fn are_opposite(a: Direction, b: Direction) -> Bool {
  (a, b) is (:up, :down) | (:down, :up) | (:left, :right) | (:right, :left)
}

// Solutions and hints are checked by a replay, which has to take every turn, in order.
pub spec fn replayed(street: Street, start: Position, moves: [Move]) -> Position? {
  last = moves.last() else return start
  after_turn(street, try replayed(street, start, moves[..moves.size - 1]), last)
}

pub proof fn exactly_the_allowed_steps_are_accepted(street: Street, before: Position, move: Move) {
  claim (after_turn(street, before, move) is not none) == is_allowed(street, before, move)

  // The same steps can be previewed.
  claim (after_guardian(street, before, move) is not none) == is_allowed(street, before, move)
}

// Nobody is told that they've won or lost when they haven't, or is left to look for a step when
// there's none.
pub proof fn the_outcome_is_true(street: Street, position: Position) {
  spec outcome = rules.outcome(street, position)
  claim (outcome == :solved) == all_are_home(street, position)
  claim (outcome == :escaped) == one_got_away(street, position)
  claim if outcome == :underway {
    rules.allowed_steps(street, position).first() is some(move)
      and is_allowed(street, position, move)
  } else {
    every move: Move { not is_allowed(street, position, move) }
  }
}

pub proof fn one_guardian_takes_one_step(
  street: Street,
  before: Position,
  move: Move,
  after: Position,
) {
  require after_turn(street, before, move) == some(after)
  claim after.guardians.size == before.guardians.size
  claim every i, was in before.guardians {
    after.guardians[i].spin == was.spin
      and distance(after.guardians[i].at, was.at) == if i == move.guardian { 1 } else { 0 }
  }

  // It goes the way that it was asked to.
  claim after.guardians[move.guardian].at
    == before.guardians[move.guardian].at.toward(move.direction)
}

pub spec fn only_one_has_stepped(mover: Int, before: Position, after: Position) -> Bool {
  0 <= mover < before.guardians.size
    and after.guardians.size == before.guardians.size
    and every i, was in before.guardians {
      distance(after.guardians[i].at, was.at) == if i == mover { 1 } else { 0 }
    }
}

// A sign turns if the guardian steps beside it or beside another on its pole, and otherwise
// doesn't.
pub proof fn wind_swings_what_it_passes(
  street: Street,
  before: Position,
  move: Move,
  after: Position,
) {
  require after_turn(street, before, move) == some(after)

  spec mover = after.guardians[move.guardian]
  claim after.signs.size == before.signs.size
  claim every i, was in before.signs {
    is_passed = any other in before.signs {
      distance(other.at, mover.at) == 1
        and (other == was or (was.pole is not none and other.pole == was.pole))
    }

    after.signs[i].at == was.at
      and after.signs[i].pole == was.pole
      and after.signs[i].points
        == if is_passed { turned(was.points, mover.spin) } else { was.points }
  }
}

// This and the next are about one turn. A Level starts with everyone apart, and play.stet carries
// that through a whole game.
pub proof fn nobody_is_struck(street: Street, before: Position, move: Move, after: Position) {
  require after_turn(street, before, move) == some(after) and nobody_touches(before)
  claim nobody_touches(after)

  // Nor do they meet halfway through the turn, before the thieves have moved.
  claim every guardian in after.guardians {
    every thief in before.thieves { guardian.at != thief.at }
  }
}

pub proof fn guardians_stay_apart(street: Street, before: Position, move: Move, after: Position) {
  require after_turn(street, before, move) == some(after) and guardians_are_apart(before)
  claim guardians_are_apart(after)
}

// A thief only ever leaves a sign the way that it points, once the wind has swung it.
pub proof fn thieves_obey_signs(street: Street, before: Position, move: Move, after: Position) {
  require after_turn(street, before, move) == some(after)
  claim after.thieves.size == before.thieves.size
  claim every i, was in before.thieves {
    now = after.thieves[i].at
    now == was.at
      or if (any sign in after.signs { sign.at == was.at }) {
        any sign in after.signs { sign.at == was.at and now == was.at.toward(sign.points) }
      } else {
        now == was.at.toward(was.heading)
      }
  }
}

// The page draws a move's preview from `foretell`, so this says that the preview comes true.
pub proof fn thieves_do_as_foretold(
  street: Street,
  before: Position,
  move: Move,
  halfway: Position,
  after: Position,
) {
  require after_guardian(street, before, move) == some(halfway)
  require after_turn(street, before, move) == some(after)
  claim foretell(street, halfway).size == after.thieves.size
  claim every i, next in foretell(street, halfway) {
    lands_on = if next.intent is :run(way) { next.at.toward(way) } else { next.at }
    next.at == before.thieves[i].at and after.thieves[i].at == lands_on
  }

  // One who "is turned back" turns round and isn't with the elders, and one who "stays" is.
  claim every i, next in foretell(street, halfway) {
    now = after.thieves[i]
    match next.intent {
      :run(way) => now.heading == way
      :turn_back(way) => are_opposite(now.heading, way) and not has_arrived(street, now)
      :stay => now == before.thieves[i] and has_arrived(street, now)
    }
  }

  // No thief ever escapes without a warning, and no warning is false.
  claim every i, next in foretell(street, halfway) {
    next.escapes == (street.ground(after.thieves[i].at) == :way_out)
  }
}

// A thing leaves the sack when the thief runs onto its own shop's door, and at no other time.
pub proof fn things_drop_at_their_own_doors(
  street: Street,
  before: Position,
  move: Move,
  after: Position,
) {
  require after_turn(street, before, move) == some(after)
  claim every i, was in before.thieves {
    now = after.thieves[i]
    every shop: Shop {
      is_home = now.at != was.at and street.ground(now.at) == :door(shop)
      now.sack.has(shop) == (was.sack.has(shop) and not is_home)
    }
  }
}

// A thief on the run never just stands there, and the elders never receive one who has something
// left.
pub proof fn thieves_stop_only_when_blocked(
  street: Street,
  before: Position,
  move: Move,
  after: Position,
) {
  require after_turn(street, before, move) == some(after)
  claim every i, was in before.thieves {
    stops = has_arrived(street, was) or is_blocked(street, after, was)
    after.thieves[i].at == if stops { was.at } else { was.at.toward(wanted_way(after, was)) }
  }
}

// He keeps the way that he ran, or faces back from the way that he couldn't.
pub proof fn thieves_face_onward_or_back(
  street: Street,
  before: Position,
  move: Move,
  after: Position,
) {
  require after_turn(street, before, move) == some(after)
  claim every i, was in before.thieves {
    now = after.thieves[i]
    if has_arrived(street, was) {
      now.heading == was.heading
    } else if now.at == was.at {
      are_opposite(now.heading, wanted_way(after, was))
    } else {
      now.at == was.at.toward(now.heading)
    }
  }
}

// This holds of any position, so it covers the forecast as things stand as well as a preview.
pub proof fn every_thief_has_a_true_forecast(street: Street, position: Position) {
  claim foretell(street, position).size == position.thieves.size
  claim every i, next in foretell(street, position) {
    thief = position.thieves[i]
    way = wanted_way(position, thief)
    next.at == thief.at
      and if has_arrived(street, thief) {
        next.intent == :stay and not next.escapes
      } else if is_blocked(street, position, thief) {
        next.intent == :turn_back(way) and not next.escapes
      } else {
        next.intent == :run(way)
          and next.escapes == (street.ground(thief.at.toward(way)) == :way_out)
      }
  }
}

// Whether the thieves, in the turn from `before` to `after`, do what's shown with no preview.
pub spec fn goes_as_shown(street: Street, before: Position, after: Position) -> Bool {
  every i, next in foretell(street, outlook(street, before)) {
    after.thieves[i].at == if next.intent is :run(way) { next.at.toward(way) } else { next.at }
  }
}

// What's shown before a step is chosen can really happen. So an escape that every step leads to is
// announced, and one that none leads to isn't.
pub proof fn the_outlook_can_come_true(street: Street, position: Position, shown: List<Forecast>) {
  require rules.outcome(street, position) == :underway
  require shown == foretell(street, outlook(street, position))
  claim any move in rules.allowed_steps(street, position) {
    after_guardian(street, position, move) is some(halfway) and foretell(street, halfway) == shown
  }
}

// It departs from what the player can see only when no step would bear that out.
pub proof fn the_outlook_keeps_to_the_street(street: Street, position: Position, move: Move) {
  require after_guardian(street, position, move) is some(halfway)
    and foretell(street, halfway) == foretell(street, position)
  claim outlook(street, position) == position

  prove rules.allowed_steps(street, position).has(move)
}
