import ./sketch

fn par_with(moves: Str) -> Int? {
  (street, start) = sketch.read("""
    Z+ .. .. ##
    ## 1> >. ::
    ## ## EE ##
    """)
    else panic("a bad sketch")
  level = try Level.verified(street, start, sketch.read_moves(moves) else panic("bad moves"))
  level.par()
}

test par_with {
  ">>"  => 2
  ""    => none
  ">"   => none
  "><"  => none
  ">><" => none
}
