// Makes all 9,999 streets, which is too slow for a test. Each has to load, be well formed, dance
// cleanly, make a sound draft, and be the street that it was when it was published.
import codec
import parallel
import sha256
import ../site/src/art/alphabet
import ../site/src/level { Level }
import ../site/src/name { Name }
import ../site/src/plan { Plan, Sack }
import ../site/src/soundness
import ../site/src/survey
import ../site/src/town { StreetNumber }

data Block { first: StreetNumber, last: StreetNumber, fingerprint: Text }

// Saved scores and shared addresses know a street only by its number. So if one of these no longer
// matches, it's the change to the generator, the solver or the rules that has to give way.
const published: List<Block> = [
  Block { first: 1, last: 36, fingerprint: "d658a6052a4a1cc3" },
  Block { first: 37, last: 999, fingerprint: "60f4fa4af8f9a321" },
  Block { first: 1000, last: 1999, fingerprint: "de5ec4de0f477288" },
  Block { first: 2000, last: 2999, fingerprint: "f996752801d857d2" },
  Block { first: 3000, last: 3999, fingerprint: "5bf503566e57d3e2" },
  Block { first: 4000, last: 4999, fingerprint: "47948d51d4099d1b" },
  Block { first: 5000, last: 5999, fingerprint: "df81144757fd567d" },
  Block { first: 6000, last: 6999, fingerprint: "1786d4640938b501" },
  Block { first: 7000, last: 7999, fingerprint: "6bef0e3941fad582" },
  Block { first: 8000, last: 8999, fingerprint: "f973d071cbae0563" },
  Block { first: 9000, last: 9999, fingerprint: "09bd8b19365006ea" },
]

// The likeness is all that makes a street the puzzle that it is.
data Report { likeness: Text, complaints: List<Text> }

fn inspect(number: StreetNumber) -> Report {
  (place, level) = town.visit(number)
  var flaws = survey.flaws(level)
  if not alphabet.can_paint(place.name) { flaws.push("its name can't be painted") }
  if Name.of(place.name) is none { flaws.push("its name can't be a draft's") }
  if not can_be_copied(level) {
    flaws.push("its copy in the workshop differs, or is unsound")
  }

  if survey.dance_flaw(survey.positions_along(level, level.solution)) is some(flaw) {
    flaws.push(flaw)
  }

  // The guardians' order says which is led first.
  spins = level.start.guardians.map(guardian => guardian.spin.name).join(" ")
  Report {
    likeness: "{number} {place.name}, par {level.par()}, {spins}\n{survey.drawing(level)}\n",
    complaints: flaws.map(flaw => "In street {number}, {flaw}."),
  }
}

// A copy may list the guardians, the signs and what's in a sack in another order.
fn can_be_copied(level: Level) -> Bool {
  copied = Plan.copied(level.street, level.start)
  start = copied.start()
  soundness.faults(copied).is_empty()
    and copied.street() == level.street
    and Set.of(start.guardians) == Set.of(level.start.guardians)
    and Set.of(start.signs) == Set.of(level.start.signs)
    and start.thieves.map(it => (it.at, it.heading, Sack.of(it.sack)))
      == level.start.thieves.map(it => (it.at, it.heading, Sack.of(it.sack)))
}

fn Block.complaints(self) -> List<Text> {
  reports = parallel.filled_by(@last - @first + 1, i => inspect(@first + i))
  var found = reports.flat_map(report => report.complaints)
  fingerprint = codec.hex(sha256.sha256(reports.map(report => report.likeness).join(""))[..8])
  if fingerprint != @fingerprint {
    found.push("A street from {@first} to {@last} has changed. They now come to {fingerprint}.")
  }

  found
}

fn main() -> u8 {
  var complaints = published.flat_map(block => block.complaints())
  if published.sum(block => block.last - block.first + 1) != town.last_street {
    complaints.push("Some streets are in no block.")
  }

  for complaint in complaints { Console.print(complaint) }
  if complaints.is_empty() { 0 } else { 1 }
}
