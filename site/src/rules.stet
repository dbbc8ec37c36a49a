// A turn: one guardian steps, its wind swings the signs, and then each thief moves.
import ./grid { Direction, Spin, Square, turned }
import ./promises { is_allowed, replayed }
import ./street { Ground, Guardian, Position, Sign, Street, Thief }

pub data Move { guardian: Int, direction: Direction }

// A thief who turns back stays where he is. The direction is the one that he couldn't take.
pub type Intent = run(Direction) | turn_back(Direction) | stay

pub type Outcome = underway | solved | escaped | hemmed_in

// The square that a move leads to, or none if the move isn't allowed.
pub fn destination(street: Street, position: Position, move: Move) -> Square? {
  guardian = try position.guardians.get(move.guardian)
  to = guardian.at.toward(move.direction)
  if position.is_taken(to) or street.ground(to) is not (:road | :door(_) | :water) { return none }
  to
}

pub fn allowed_steps(street: Street, position: Position) -> List<Move> {
  claim every move in result { is_allowed(street, position, move) }
  claim every move: Move {
    if is_allowed(street, position, move) { result.has(move) }
  }

  var moves = List<Move>()
  if is_over(street, position) { return moves }
  for guardian in 0..position.guardians.size {
    invariant every move: Move {
      if move.guardian < guardian and is_allowed(street, position, move) { moves.has(move) }
    }

    for direction in Direction.all {
      move = Move { guardian, direction }
      if destination(street, position, move) is not none { moves.push(move) }
    }
  }

  moves
}

// Whether the wind of a guardian that arrives at `gust` swings this sign.
pub fn is_swung(sign: Sign, signs: [Sign], gust: Square) -> Bool {
  if sign.pole is none { return sign.at.is_beside(gust) }
  signs.any(other => other.pole == sign.pole and other.at.is_beside(gust))
}

fn swung(signs: [Sign], gust: Square, spin: Spin) -> List<Sign> {
  signs.map(sign => {
    if is_swung(sign, signs, gust) {
      Sign { ..sign, points: turned(sign.points, spin) }
    } else {
      sign
    }
  })
}

// What a thief does if he moves now.
pub fn intent(street: Street, position: Position, thief: Thief) -> Intent {
  if street.ground(thief.at) == :elders { return :stay }
  way = position.signs.first_where(sign => sign.at == thief.at)?.points else thief.heading
  ahead = thief.at.toward(way)
  is_open = admits(street.ground(ahead), thief) and not position.has_guardian_at(ahead)
  if is_open { :run(way) } else { :turn_back(way) }
}

fn admits(ground: Ground, thief: Thief) -> Bool {
  match ground {
    :road | :door(_) | :way_out => true
    :elders => thief.sack.is_empty()
    :house | :tree | :water | :shop(_) => false
  }
}

// The thief after he has done what he intends.
pub fn moved(street: Street, position: Position, thief: Thief) -> Thief {
  match intent(street, position, thief) {
    :stay => thief
    :turn_back(way) => thief.facing(way.opposite())
    :run(way) => {
      at = thief.at.toward(way)
      ground = street.ground(at)
      Thief { at, heading: way, sack: thief.sack.filter(shop => ground != :door(shop)) }
    }
  }
}

// The first half of a turn: the guardian has stepped and the signs have swung.
pub fn after_guardian(street: Street, position: Position, move: Move) -> Position? {
  if is_over(street, position) { return none }
  to = try destination(street, position, move)
  var guardians = copy position.guardians
  guardians[move.guardian].at = to
  signs = swung(position.signs, to, guardians[move.guardian].spin)
  Position { guardians, signs, thieves: copy position.thieves }
}

// A whole turn, or none if the move isn't allowed.
pub fn after_turn(street: Street, position: Position, move: Move) -> Position? {
  var next = try after_guardian(street, position, move)
  next.thieves = position.thieves.map(thief => moved(street, next, thief))
  next
}

// The position after several turns, or none if one of them isn't allowed.
pub fn after_turns(street: Street, start: Position, moves: [Move]) -> Position? {
  claim result == replayed(street, start, moves)
  claim if result is some(end) { end.thieves.size == start.thieves.size }

  var position = copy start
  for move in moves { position = try after_turn(street, position, move) }
  position
}

pub fn is_home(street: Street, thief: Thief) -> Bool {
  street.ground(thief.at) == :elders and thief.sack.is_empty()
}

pub fn is_solved(street: Street, position: Position) -> Bool {
  position.thieves.all(thief => is_home(street, thief))
}

pub fn has_escaped(street: Street, position: Position) -> Bool {
  position.thieves.any(thief => street.ground(thief.at) == :way_out)
}

fn is_over(street: Street, position: Position) -> Bool {
  is_solved(street, position) or has_escaped(street, position)
}

pub fn outcome(street: Street, position: Position) -> Outcome {
  if is_solved(street, position) { return :solved }
  if has_escaped(street, position) { return :escaped }
  if allowed_steps(street, position).is_empty() { :hemmed_in } else { :underway }
}
