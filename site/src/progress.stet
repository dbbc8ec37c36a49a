// What the player has solved. This is saved in the browser.
import json { Json }
import ./town { StreetNumber }

pub data Score { steps: Int, par: Int }
pub Score is Json

pub data Progress { best: Map<Int, Score> = Map(), last_solved: StreetNumber? = none }
Progress is Json

pub fn Progress.record(edit self, street: StreetNumber, score: Score) {
  claim @best.get(street) is some(best) and best.steps <= score.steps

  // Playing again never loses a solved street, or makes a score worse.
  claim every number, was in old @best { @best.get(number) is some(now) and now.steps <= was.steps }

  // Nor does it make one up, for this street or any other.
  claim every number, now in @best {
    (old @best).get(number) == now or (number == street and now == score)
  }

  @last_solved = street
  if @best.get(street) is some(best) and best.steps < score.steps { return }
  @best[street] = score
}

pub fn Progress.first_unsolved(self, from: StreetNumber) -> StreetNumber {
  var street = from
  while street < town.last_street and @best.has(street) { street += 1 }
  street
}

// Where to carry on from.
pub fn Progress.next_street(self) -> StreetNumber { @first_unsolved(@last_solved else 1) }

pub const row_size = 6

// There are too many seeded streets to list, so this gives those that are solved or begun, and the
// row that the player has reached.
pub fn Progress.seeded_to_list(self, begun: Set<Int>) -> List<Int> {
  claim every number in result { town.designs.size < number <= town.last_street }

  // Nobody loses sight of a street that they've solved.
  claim every number, _ in @best {
    if town.designs.size < number <= town.last_street { result.has(number) }
  }

  // Nor of one that they've begun.
  claim every number in begun {
    if town.designs.size < number <= town.last_street { result.has(number) }
  }

  first_seeded = town.designs.size + 1
  reached = @first_unsolved(first_seeded)
  row = reached - (reached - first_seeded) % row_size
  var listed = List<Int>()
  for number in first_seeded..=town.last_street {
    invariant every earlier in first_seeded..number {
      if @best.has(earlier) or begun.has(earlier) { listed.has(earlier) }
    }

    if @best.has(number) or begun.has(number) or row <= number < row + row_size {
      listed.push(number)
    }
  }

  listed
}
