import ./testing/samples { sketched }
import ./town

test "a copy of a designed street is that street, whatever the order in its sacks" {
  level = town.visit(each(1..=town.designs.size)).1
  copied = Plan.copied(level.street, level.start)
  var start = copy level.start
  for edit thief in start.thieves { thief.sack.sort_by(shop => Int(shop)) }
  expect copied.street() == level.street and copied.start() == start
}

test "a blank yard is ringed by houses" {
  expect Plan.blank(6, 5) == sketched("""
    ## ## ## ## ## ##
    ## .. .. .. .. ##
    ## .. .. .. .. ##
    ## .. .. .. .. ##
    ## ## ## ## ## ##
    """)
}

test "resizing cuts, or adds houses, at the right and bottom" {
  resized = samples.plan_of(2).resized(5, 5).resized(6, 7)
  expect resized.street()
    == sketched("""
      ## ## ## ## ## ##
      ## ** .. .. .. ##
      ## .. .. .. .. ##
      :: .. .. .. .. ##
      ## .. .. .. .. ##
      ## ## ## ## ## ##
      ## ## ## ## ## ##
      """)
      .street()
  expect resized.start() == Position { ..samples.plan_of(2).start(), signs: [] }
}
