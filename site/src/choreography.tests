import ./helpers { played }
import ./town

test "a dance starts and ends where the game did, and nobody jumps or collides" {
  number = each(1..=town.designs.size)
  positions = played(number, town.designs[number - 1].solution).positions
  expect scene_at(positions, start_time) == motion.scene_at(positions, 0.0)
  expect scene_at(positions, end_time(positions))
    == motion.scene_at(positions, F64(positions.size - 1))

  for tick in -20..positions.size * 20 {
    now = scene_at(positions, F64(tick) / 20.0)
    next = scene_at(positions, F64(tick + 1) / 20.0)
    for i, guardian in now.guardians { expect guardian.at.distance(next.guardians[i].at) < 15.0 }
    expect now.guardians.all(it => now.thieves.all(thief => it.at.distance(thief.at) > 75.0))
    for i, thief in now.thieves { expect thief.at.distance(next.thieves[i].at) < 10.0 }
  }
}
