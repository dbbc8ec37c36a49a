import ./testing/plays { played }

test "the guardian has finished its step before the thief starts his" {
  scene = scene_at(played(1, ">").positions, 0.5)
  expect scene.guardians[0].at == Point { x: 350.0, y: 150.0 }
  expect scene.thieves[0].at == Point { x: 250.0, y: 250.0 }
}

test "a sign swings the short way, and lifts for the thief" {
  positions = played(1, ">>>").positions
  expect [2.0, 2.45, 3.0].map(time => scene_at(positions, time).signs[0].degrees.round())
    == [0.0, 45.0, 90.0]
  expect [2.0, 3.0].map(time => scene_at(positions, time).signs[0].lift) == [0.0, 1.0]

  upward = Sign { at: grid.Square { column: 0, row: 0 }, points: :up }
  expect sign_pose(upward, :left, 0.5).degrees == -135.0
}
