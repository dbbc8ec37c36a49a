// Every street of the game, by its number.
import ./design { Design }
import ./level { Level }
import ./streets/first_watch
import ./streets/night_market

pub data Quarter { name: Text, designs: List<Design> }

pub const quarters: List<Quarter> = [
  Quarter { name: "First Watch", designs: first_watch.designs },
  Quarter { name: "Night Market", designs: night_market.designs },
]

pub const designs = quarters.flat_map(quarter => quarter.designs)

pub data Place { number: Int, name: Text, quarter: Text, advice: Text }

// Streets are numbered from 1.
pub fn visit(number: Int) -> (Place, Level) {
  design = designs[number - 1]
  quarter = quarters.first_where(it => it.designs.has(design)) else panic("it came from one")
  place = Place { number, name: design.name, quarter: quarter.name, advice: design.advice }
  (place, design.level() else panic("the solution to street {number} doesn't win"))
}
