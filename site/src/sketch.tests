test "a sketch gives the ground, and everyone on it" {
  (street, start) = read("""
    B# b2 Z- ~~ ::
    2^ >1 1< v. EE
    T# t1 Z+ ** ##
    """)
    else panic("the sketch is valid")

  expect (street.width(), street.height()) == (5, 3)
  expect street.rows[0] == [:shop(:barber), :door(:barber), :road, :water, :way_out]
  expect street.find(:elders) == Square { column: 4, row: 1 }
  expect start.guardians.map(guardian => guardian.spin) == [:counterclockwise, :clockwise]
  expect start.signs == [
    Sign { at: Square { column: 1, row: 1 }, points: :right, pole: 1 },
    Sign { at: Square { column: 3, row: 1 }, points: :down },
  ]
  expect start.thieves == [
    Thief { at: Square { column: 2, row: 1 }, heading: :left, sack: [:tailor] },
    Thief { at: Square { column: 0, row: 1 }, heading: :up, sack: [:barber] },
  ]
}

test "ragged rows and unknown squares are refused" {
  expect read(each(".. ..\n..", ".. Q#", ".. .", "Z? ..", "1x ..", "b3 ..")) is none
}

test "a digit chooses the guardian for the steps after it" {
  expect read_moves("> 2^<") == [
    Move { guardian: 0, direction: :right },
    Move { guardian: 1, direction: :up },
    Move { guardian: 1, direction: :left },
  ]
  expect read_moves(">x") is none
}
