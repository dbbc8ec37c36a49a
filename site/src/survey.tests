import ./town

test "a designed street is drawn just as it was sketched" {
  for i, design in town.designs { expect drawing(town.visit(i + 1).1) == design.drawing }
}
