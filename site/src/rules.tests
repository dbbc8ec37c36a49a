import ./sketch

fn try_play(drawing: Str, moves: Str) -> (Street, Position)? {
  (street, start) = sketch.read(drawing) else panic("a bad sketch")
  (street, try after_turns(street, start, sketch.read_moves(moves) else panic("bad moves")))
}

fn play(drawing: Str, moves: Str) -> Position { (try_play(drawing, moves) else panic("refused")).1 }

fn outcome_of(drawing: Str, moves: Str) -> Outcome? {
  (street, position) = try try_play(drawing, moves)
  outcome(street, position)
}

fn hands(position: Position) -> Text { position.signs.map(sign => "{sign.points.mark}").join("") }

fn thief_at(position: Position) -> (Int, Int) {
  (position.thieves[0].at.column, position.thieves[0].at.row)
}

test "the wind swings the signs beside the new square, and not those at its corners" {
  drawing = """
    ^. ^. ^. ..
    Z+ .. ^. ..
    .. Z- .. 1^
    """
  expect hands(play(drawing, "1>")) == "^>^>"
  expect hands(play(drawing, "2^")) == "^<^<"
  expect hands(play(drawing, "1><>")) == ">v^v"
}

test "signs on one pole swing together, and only once if the wind reaches both" {
  drawing = """
    .. ^1 .. ^2
    Z+ .. .. ..
    .. <1 1> ^2
    """
  expect hands(play(drawing, "^")) == ">^^^"
  expect hands(play(drawing, ">")) == ">^^^"
}

test "a thief follows a sign that swings while he is under it" {
  drawing = """
    Z+ .. .. ##
    ## 1> >. ::
    ## ## EE ##
    """
  expect outcome_of(drawing, ">") == :underway
  expect outcome_of(drawing, ">>") == :solved
  expect outcome_of(drawing, "><") == :escaped
  expect try_play(drawing, each(">><", "><>")) is none
}

test "a thief spends a turn turning back from whatever is in his way" {
  drawing = "Z+ .. ..\n.. 1> {each("##", "**", "~~", "B#", "Z-")}"
  expect thief_at(play(drawing, ">")) == (1, 1)
  expect thief_at(play(drawing, ">>")) == (0, 1)
}

test "the elders receive him only once his sack is empty" {
  drawing = """
    Z+ .. ## ##
    t1 b1 1> EE
    """
  expect thief_at(play(drawing, ">")) == (2, 1)
  expect play(drawing, "><").thieves[0].sack == [:tailor]
  expect outcome_of(drawing, "><><><") == :underway
  expect outcome_of(drawing, "><><><>") == :solved
}

test "two thieves pass each other, each drops his own things, and both have to arrive" {
  drawing = """
    Z+ .. ## ##
    1> b2 2< EE
    """
  expect play(drawing, ">").thieves.map(thief => thief.at.column) == [1, 1]
  expect outcome_of(drawing, "><><>") == :underway
  expect outcome_of(drawing, "><><><") == :solved
  expect play("Z+ .. ## ##\n1> b2 .. 2>", ">").thieves[1].sack == [:barber]
  expect outcome_of("Z+ .. ## ##\nEE 1< 2> ::", ">") == :escaped
}

test "a guardian steps only onto free road, doorsteps and water" {
  expect try_play("Z+ {each("..", "~~", "b1")}\n1v ..", ">") is not none
}

test "a guardian can't step onto anything else, or off the street" {
  drawing = "Z+ {each("##", "**", "B#", "EE", "::", "^.", "Z-", "2>")}\n1v .."
  expect try_play(drawing, each(">", "<", "^", "v", "3>", "0>")) is none
}

test "a guardian with nowhere to step is hemmed in" {
  expect outcome_of("Z+ 1> ..", "") == :hemmed_in
}
