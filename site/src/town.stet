// Every street of the game, by its number.
import ./design { Design }
import ./level { Level }
import ./streets/contrary_winds
import ./streets/first_watch
import ./streets/lagoon
import ./streets/night_market
import ./streets/one_pole
import ./streets/two_thieves

pub data Quarter { name: Text, designs: List<Design> }

pub const quarters: List<Quarter> = [
  Quarter { name: "First Watch", designs: first_watch.designs },
  Quarter { name: "Night Market", designs: night_market.designs },
  Quarter { name: "Contrary Winds", designs: contrary_winds.designs },
  Quarter { name: "One Pole", designs: one_pole.designs },
  Quarter { name: "The Lagoon", designs: lagoon.designs },
  Quarter { name: "Two Thieves", designs: two_thieves.designs },
]

pub const designs = quarters.flat_map(quarter => quarter.designs)

pub data Place { number: StreetNumber, name: Text, quarter: Text, advice: Text }

pub type StreetNumber = Int where 1 <= it <= 36

pub fn visit(number: StreetNumber) -> (Place, Level) {
  design = designs[number - 1]
  quarter = quarters.first_where(it => it.designs.has(design)) else panic("it came from one")
  place = Place { number, name: design.name, quarter: quarter.name, advice: design.advice }
  (place, design.level() else panic("the solution to street {number} doesn't win"))
}
