// Looks a level over. The page doesn't use this. It's shared by the tests and by
// test/every_street.stet, which as a script can't import a .tests file.
import ./grid { Direction, Square }
import ./level { Level }
import ./street { Shop, Street }

// The ways in which a level's start isn't what the pictures take for granted.
pub fn flaws(level: Level) -> List<Text> {
  (street, start) = (level.street, level.start)
  taken =
    start.guardians.map(it => it.at) + start.signs.map(it => it.at) + start.thieves.map(it => it.at)
  mats = street.squares().count(square => street.ground(square) == :elders)
  spins = start.guardians.map(it => it.spin)
  stolen = start.thieves.flat_map(thief => thief.sack)
  poles = start.signs.filter_map(sign => sign.pole)

  var found = List<Text>()
  if Set.of(taken).size != taken.size { found.push("two things share a square") }
  if taken.any(square => street.ground(square) != :road) { found.push("something is off the road") }
  if mats != 1 { found.push("the elders have {mats} mats") }
  if street.find(:way_out) is none { found.push("there's no way out") }
  if Set.of(spins).size != spins.size { found.push("two guardians look alike") }
  if Set.of(stolen).size != stolen.size { found.push("a thing was stolen twice") }
  if start.thieves.any(thief => thief.sack.is_empty()) { found.push("a thief stole nothing") }
  if not stolen.all(shop => has_doorstep(street, shop)) { found.push("a shop has no door") }
  if poles.any(pole => poles.count(it => it == pole) != 2) { found.push("a pole joins no pair") }
  found
}

fn has_doorstep(street: Street, shop: Shop) -> Bool {
  door = street.find(:door(shop)) else return false
  Direction.all.any(way => street.ground(door.toward(way)) == :shop(shop))
}

// The start of a level, in the notation of sketch.stet.
pub fn drawing(level: Level) -> Text {
  marks = level.street.squares().map(square => mark_at(level, square))
  marks.chunks(level.street.width()).map(row => row.join(" ")).join("\n")
}

fn mark_at(level: Level, square: Square) -> Text {
  for guardian in level.start.guardians {
    if guardian.at == square {
      return if guardian.spin == :clockwise { "Z+" } else { "Z-" }
    }
  }

  for i, thief in level.start.thieves {
    if thief.at == square { return "{i + 1}{thief.heading.mark}" }
  }

  for sign in level.start.signs {
    if sign.at == square {
      return "{sign.points.mark}{sign.pole.map(pole => "{pole}") else "."}"
    }
  }

  match level.street.ground(square) {
    :road => ".."
    :house => "##"
    :tree => "**"
    :water => "~~"
    :way_out => "::"
    :elders => "EE"
    :shop(shop) => "{initial(shop).upper_ascii()}#"
    :door(shop) => {
      robber = level.start.thieves.find_where(thief => thief.sack.has(shop))
        else panic("a door is drawn only for a shop that was robbed")
      "{initial(shop)}{robber + 1}"
    }
  }
}

fn initial(shop: Shop) -> Text { shop.name.first_bytes(1) }
