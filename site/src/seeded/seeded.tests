import ../helpers
import ../town { StreetNumber }

test "a seeded street is well formed, and has what its recipe asks for" (seed: StreetNumber) {
  set_time_limit(120s)
  (level, recipe) = (level_for(seed), recipe_for(seed))
  helpers.expect_well_formed(level)
  expect level.par() >= 11
  expect level.start.guardians.map(guardian => guardian.spin) == recipe.spins
  expect (level.start.thieves.size == 2) == recipe.has_partner
  expect level.start.signs.any(sign => sign.pole is not none) == recipe.has_pole
  expect (level.street.find(:water) is not none) == recipe.has_lagoon
}

test "a seed always gives the same street, and the next seed another" {
  expect level_for(40) == level_for(40)
  expect level_for(40).street != level_for(41).street
}

// Street 38 once had a guardian walled up in a corner.
test "every guardian has a part in the solution" {
  level = level_for(each(37..=48))
  for i in 0..level.start.guardians.size { expect level.solution.any(move => move.guardian == i) }
}
