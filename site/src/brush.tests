import ./testing/samples { plan_of }
import ./town

fn at(column: Int, row: Int) -> Square { Square { column: column - 1, row: row - 1 } }

fn after(take plan: Plan, square: Square, strokes: [Stroke]) -> Text {
  for stroke in strokes { plan = struck(plan, square, stroke) }
  describe(plan, square).cut_text(": ").1 else panic("it names its square first")
}

test "a thief who's painted elsewhere moves there, with his heading and his sack" {
  plan = struck(plan_of(34), at(7, 3), :paint(:thief(:blue)))
  expect describe(plan, at(7, 3))
    == "Column 7, row 3: Thief in blue, heading left with the wax cloth, on road"
  expect describe(plan, at(8, 2)) == "Column 8, row 2: Road"
  expect plan.thieves_in(:white) == plan_of(34).thieves_in(:white)
}

test "a Zangbeto moves too, and takes the place of whatever stood there" {
  start = struck(plan_of(1), at(6, 3), :paint(:guardian(:clockwise))).start()
  expect start.guardians.map(it => it.at) == [at(6, 3)] and start.signs == []
}

test "painting what's already there changes nothing" {
  (square, brush) = each<(Square, Brush)>(
    (at(3, 6), :sign),
    (at(8, 2), :thief(:blue)),
    (at(5, 2), :guardian(:clockwise)),
    (at(5, 2), :ground(:road)),
    (at(5, 2), :pointer),
  )

  expect struck(plan_of(34), square, :paint(brush)) == plan_of(34)
}

test "a sign is turned, pointed and joined to a pole, and a thief's sack is packed" {
  expect after(plan_of(1), at(6, 3), [:turn]) == "Sign pointing down, on road"
  expect after(plan_of(1), at(6, 3), [:join(:blue), :point(:up), :turn])
    == "Sign pointing right, with the blue pole, on road"
  expect after(plan_of(1), at(3, 3), [:carry(:studio, true), :turn])
    == "Thief in white, heading down with the clippers and the camera, on road"
  expect after(plan_of(1), at(3, 3), [:point(:left), :carry(:barber, false)])
    == "Thief in white, heading left with nothing, on road"
}

test "the eraser takes a figure first, and then leaves road, or a house on the edge" {
  flood = Stroke.paint(:ground(:water))
  expect after(plan_of(1), at(3, 2), [flood]) == "Crimson Zangbeto, clockwise, on water"
  expect after(plan_of(1), at(3, 2), [flood, :paint(:eraser)]) == "Water"
  expect after(plan_of(1), at(3, 2), [flood, :paint(:eraser), :paint(:eraser)]) == "Road"
  expect after(plan_of(1), at(7, 4), [:paint(:eraser)]) == "House"
}

test "the brushes can paint every designed street" {
  wanted = plan_of(each(1..=town.designs.size))
  var plan = Plan.blank(wanted.width, wanted.height)
  for square in wanted.squares() {
    cell = wanted.cell(square)
    strokes: List<Stroke> = match cell.figure {
      none => [:paint(:ground(cell.ground))]
      some(:guardian(spin)) => [:paint(:guardian(spin))]
      some(:sign(way, pole)) => [:paint(:sign), :point(way), :join(pole)]
      some(:thief(outfit, way, sack)) =>
        [Stroke.paint(:thief(outfit)), :point(way)] + sack.shops().map(it => Stroke.carry(it, true))
    }

    expect strokes[0] is :paint(brush) and all.has(brush)
    for stroke in strokes { plan = struck(plan, square, stroke) }
  }

  expect plan == wanted
}
