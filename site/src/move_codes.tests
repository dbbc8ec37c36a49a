import ./testing/plays

// Players' browsers hold these numbers, so they can't change their meaning.
test "each number stands for the same step that it always has" {
  expect [0, 1, 2, 3, 4, 5, 6, 7].map(move_of) == plays.moves("1^>v< 2^>v<")
}
