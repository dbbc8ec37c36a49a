// Every street of the game, by its number.
import ./design { Design }
import ./level { Level }
import ./seeded/seeded
import ./streets/contrary_winds
import ./streets/first_watch
import ./streets/lagoon
import ./streets/night_market
import ./streets/one_pole
import ./streets/two_thieves

pub data Quarter { name: Text, designs: List<Design> }

pub const quarters: List<Quarter> = [
  Quarter { name: "First Watch", designs: first_watch.designs },
  Quarter { name: "Night Market", designs: night_market.designs },
  Quarter { name: "Contrary Winds", designs: contrary_winds.designs },
  Quarter { name: "One Pole", designs: one_pole.designs },
  Quarter { name: "The Lagoon", designs: lagoon.designs },
  Quarter { name: "Two Thieves", designs: two_thieves.designs },
]

// The quarter that the seeded streets are in.
pub const outskirts = "The Long Night"

pub const designs = quarters.flat_map(quarter => quarter.designs)

pub data Place { number: StreetNumber, name: Text, quarter: Text, advice: Text }

pub const last_street = 9999

pub type StreetNumber = Int where 1 <= it <= last_street, "There is no such street."

pub fn visit(number: StreetNumber) -> (Place, Level) {
  if number > designs.size {
    advice = "This street grew from its number, and is the same for everyone. There is a way home."
    place = Place { number, name: seeded.name_for(number), quarter: outskirts, advice }
    return (place, seeded.level_for(number))
  }

  design = designs[number - 1]
  quarter = quarters.first_where(it => it.designs.has(design)) else panic("it came from one")
  place = Place { number, name: design.name, quarter: quarter.name, advice: design.advice }
  (place, design.level() else panic("the solution to street {number} doesn't win"))
}
