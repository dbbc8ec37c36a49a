import ./sketch
import ./street { Guardian }
import ./testing/plays
import ./town

fn par_with(moves: Str) -> Int? {
  (street, start) = sketch.read("""
    Z+ .. .. ##
    ## 1> >. ::
    ## B# b1 ##
    ## ## EE ##
    """)
    else panic("a bad sketch")
  level = try Level.verified(street, start, sketch.read_moves(moves) else panic("bad moves"))
  level.par()
}

test par_with {
  ">><"  => 3
  ""     => none
  ">"    => none
  ">>"   => none
  "><"   => none
  ">><<" => none
}

test "a level needs a thief, and each thief something to return" {
  (drawing, steps) =
    each(("Z+ .. EE", ""), ("Z+ ..\n1> EE", ">"), ("Z+ .. .. ..\n1> b1 EE 2<", ">>"))
  (street, start) = sketch.read(drawing) else panic("a bad sketch")
  expect wins(street, start, plays.moves(steps))
  expect Level.verified(street, start, plays.moves(steps)) is none
}

test "a guardian can't start on a thief or on another guardian, even if the solution wins" {
  level = town.visit(1).1
  (square, is_free) = each(
    (level.start.thieves[0].at, false),
    (level.start.guardians[0].at, false),
    (level.start.thieves[0].at.toward(:left), true),
  )
  var start = copy level.start
  start.guardians.push(Guardian { at: square, spin: :counterclockwise })
  expect wins(level.street, start, level.solution)
  expect (Level.verified(level.street, start, level.solution) is not none) == is_free
}
