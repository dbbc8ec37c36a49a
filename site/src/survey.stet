// Looks a level over. The page doesn't use this. It's shared by the tests and by
// test/every_street.stet, which as a script can't import a .tests file.
import ./choreography
import ./grid { Direction, Square }
import ./level { Level }
import ./motion { Scene }
import ./play { Play }
import ./rules { Move }
import ./street { Position, Shop, Street }

// How far apart centers have to stay in a dance, where a square is 100. Raffia is 94 across.
const guardians_clearance = 94.0
const thief_clearance = 75.0

// A dance is looked at this often, and nobody may go further than this between two looks.
const looks_a_turn = 20
const guardian_reach = 15.0
const thief_reach = 10.0

// The ways in which a level's start isn't what the pictures take for granted.
pub fn flaws(level: Level) -> List<Text> {
  (street, start) = (level.street, level.start)
  taken =
    start.guardians.map(it => it.at) + start.signs.map(it => it.at) + start.thieves.map(it => it.at)
  mats = street.squares().count(square => street.ground(square) == :elders)
  spins = start.guardians.map(it => it.spin)
  stolen = start.thieves.flat_map(thief => thief.sack)
  poles = start.signs.filter_map(sign => sign.pole)

  var found = List<Text>()
  if Set.of(taken).size != taken.size { found.push("two things share a square") }
  if taken.any(square => street.ground(square) != :road) { found.push("something is off the road") }
  if mats != 1 { found.push("the elders have {mats} mats") }
  if street.find(:way_out) is none { found.push("there's no way out") }
  if Set.of(spins).size != spins.size { found.push("two guardians look alike") }
  if Set.of(stolen).size != stolen.size { found.push("a thing was stolen twice") }
  if start.thieves.any(thief => thief.sack.is_empty()) { found.push("a thief stole nothing") }
  if not stolen.all(shop => has_doorstep(street, shop)) { found.push("a shop has no door") }
  if poles.any(pole => poles.count(it => it == pole) != 2) { found.push("a pole joins no pair") }
  found
}

fn has_doorstep(street: Street, shop: Shop) -> Bool {
  door = street.find(:door(shop)) else return false
  Direction.all.any(way => street.ground(door.toward(way)) == :shop(shop))
}

// Every position that a route goes through.
pub fn positions_along(level: Level, route: [Move]) -> List<Position> {
  var play = Play(level.layout())
  for move in route {
    if not play.step(move) { panic("the route takes a step that isn't allowed") }
  }

  play.positions
}

// The first thing that goes wrong in the dance through these positions.
pub fn dance_flaw(positions: [Position]) -> Text? {
  var scene = choreography.scene_at(positions, choreography.start_time)
  if scene != motion.scene_at(positions, 0.0) { return "the dance starts in the wrong place" }

  for look in -looks_a_turn..=positions.size * looks_a_turn {
    time = F64(look) / F64(looks_a_turn)
    next = choreography.scene_at(positions, time)
    if misstep(scene, next) is some(what) { return "{what} at turn {time} of the dance" }
    scene = next
  }

  ending = choreography.scene_at(positions, choreography.end_time(positions))
  if ending != motion.scene_at(positions, F64(positions.size - 1)) {
    return "the dance ends in the wrong place"
  }

  none
}

// Each comparison says what's wanted, so that a place that isn't a number fails it.
fn misstep(before: Scene, now: Scene) -> Text? {
  for i, guardian in now.guardians {
    if not (guardian.at.distance(before.guardians[i].at) < guardian_reach) {
      return "a guardian jumps"
    }

    if not now.thieves.all(thief => guardian.at.distance(thief.at) > thief_clearance) {
      return "a guardian brushes a thief"
    }

    if not now.guardians[..i].all(other => guardian.at.distance(other.at) > guardians_clearance) {
      return "the guardians brush each other"
    }
  }

  for i, thief in now.thieves {
    if not (thief.at.distance(before.thieves[i].at) < thief_reach) { return "a thief jumps" }
  }

  none
}

// The start of a level, in the notation of sketch.stet.
pub fn drawing(level: Level) -> Text {
  marks = level.street.squares().map(square => mark_at(level, square))
  marks.chunks(level.street.width()).map(row => row.join(" ")).join("\n")
}

fn mark_at(level: Level, square: Square) -> Text {
  for guardian in level.start.guardians {
    if guardian.at == square {
      return if guardian.spin == :clockwise { "Z+" } else { "Z-" }
    }
  }

  for i, thief in level.start.thieves {
    if thief.at == square { return "{i + 1}{thief.heading.mark}" }
  }

  for sign in level.start.signs {
    if sign.at == square {
      return "{sign.points.mark}{sign.pole.map(pole => "{pole}") else "."}"
    }
  }

  match level.street.ground(square) {
    :road => ".."
    :house => "##"
    :tree => "**"
    :water => "~~"
    :way_out => "::"
    :elders => "EE"
    :shop(shop) => "{initial(shop).upper_ascii()}#"
    :door(shop) => {
      robber = level.start.thieves.find_where(thief => thief.sack.has(shop))
        else panic("a door is drawn only for a shop that was robbed")
      "{initial(shop)}{robber + 1}"
    }
  }
}

fn initial(shop: Shop) -> Text { shop.name.first_bytes(1) }
