import ./sketch
import ./street { Guardian }
import ./town

fn par_with(moves: Str) -> Int? {
  (street, start) = sketch.read("""
    Z+ .. .. ##
    ## 1> >. ::
    ## ## EE ##
    """)
    else panic("a bad sketch")
  level = try Level.verified(street, start, sketch.read_moves(moves) else panic("bad moves"))
  level.par()
}

test par_with {
  ">>"  => 2
  ""    => none
  ">"   => none
  "><"  => none
  ">><" => none
}

test "a guardian can't start on a thief or on another guardian, even if the solution wins" {
  level = town.visit(1).1
  (square, is_free) = each(
    (level.start.thieves[0].at, false),
    (level.start.guardians[0].at, false),
    (level.start.thieves[0].at.toward(:left), true),
  )
  var start = copy level.start
  start.guardians.push(Guardian { at: square, spin: :counterclockwise })
  expect wins(level.street, start, level.solution)
  expect (Level.verified(level.street, start, level.solution) is not none) == is_free
}
