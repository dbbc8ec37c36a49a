// Looks a level over. The page doesn't use this. It's shared by the tests and by
// test/every_street.stet, which as a script can't import a .tests file.
import ./grid { Square }
import ./level { Level }
import ./street { Shop }

// The start of a level, in the notation of sketch.stet.
pub fn drawing(level: Level) -> Text {
  marks = level.street.squares().map(square => mark_at(level, square))
  marks.chunks(level.street.width()).map(row => row.join(" ")).join("\n")
}

fn mark_at(level: Level, square: Square) -> Text {
  for guardian in level.start.guardians {
    if guardian.at == square {
      return if guardian.spin == :clockwise { "Z+" } else { "Z-" }
    }
  }

  for i, thief in level.start.thieves {
    if thief.at == square { return "{i + 1}{thief.heading.mark}" }
  }

  for sign in level.start.signs {
    if sign.at == square {
      return "{sign.points.mark}{sign.pole.map(pole => "{pole}") else "."}"
    }
  }

  match level.street.ground(square) {
    :road => ".."
    :house => "##"
    :tree => "**"
    :water => "~~"
    :way_out => "::"
    :elders => "EE"
    :shop(shop) => "{initial(shop).upper_ascii()}#"
    :door(shop) => {
      robber = level.start.thieves.find_where(thief => thief.sack.has(shop))
        else panic("a door is drawn only for a shop that was robbed")
      "{initial(shop)}{robber + 1}"
    }
  }
}

fn initial(shop: Shop) -> Text { shop.name.first_bytes(1) }
