// What a plan needs before it can be played, and what to tell the painter of one that lacks it.
import ./grid { Direction, Spin, Square }
import ./plan { Outfit, Plan, Pole }
import ./street { Ground, Shop }

// A sentence for each rule that's broken.
pub fn faults(plan: Plan) -> List<Text> {
  claim result.is_empty() == is_sound(plan)

  ground_faults(plan)
    + guardian_faults(plan)
    + Outfit.all.flat_map(outfit => thief_faults(plan, outfit))
    + Shop.all.flat_map(shop => shop_faults(plan, shop))
    + Pole.all.flat_map(pole => pole_faults(plan, pole))
}

fn ground_faults(plan: Plan) -> List<Text> {
  claim result.is_empty() == has_sound_ground(plan)

  var found = List<Text>()
  mats = plan.cells.count(cell => cell.ground == :elders)
  if mats == 0 { found.push("The elders' mat is missing.") }
  if mats > 1 { found.push("The elders have more than one mat.") }
  if not plan.cells.any(cell => cell.ground == :way_out) { found.push("There's no way out.") }
  if plan.squares().any(at => plan.cell(at).ground == :way_out and not plan.is_edge(at)) {
    found.push("A way out isn't on the edge.")
  }

  if plan.squares().any(at => plan.cell(at).ground is :road | :door(_) and plan.is_edge(at)) {
    found.push("Road or a doorstep is on the edge.")
  }

  if plan.cells.any(cell => cell.figure is not none and cell.ground != :road) {
    found.push("A sign, a Zangbeto or a thief isn't on road.")
  }

  found
}

fn guardian_faults(plan: Plan) -> List<Text> {
  claim result.is_empty() == has_sound_guardians(plan)

  counts = Spin.all.map(spin => plan.cells.count(cell => cell.figure == :guardian(spin)))
  if counts.all(count => count == 0) { return ["There's no Zangbeto."] }
  if counts.any(count => count > 1) { return ["Two Zangbeto have the same spin."] }
  []
}

fn thief_faults(plan: Plan, outfit: Outfit) -> List<Text> {
  claim result.is_empty() == has_sound_thief(plan, outfit)

  var found = List<Text>()
  count = plan.cells.count(cell => cell.figure is some(:thief(worn, _, _)) and worn == outfit)
  if count == 0 and outfit == :white { found.push("The thief in white is missing.") }
  if count > 1 { found.push("There's more than one thief in {outfit.name}.") }
  is_idle = plan.cells.any(cell => {
    cell.figure is some(:thief(worn, _, sack)) and worn == outfit and sack.shops().is_empty()
  })

  if is_idle { found.push("The thief in {outfit.name} carries nothing.") }
  found
}

fn shop_faults(plan: Plan, shop: Shop) -> List<Text> {
  claim result.is_empty() == has_sound_shop(plan, shop)

  fronts = plan.cells.count(cell => cell.ground == :shop(shop))
  doors = plan.cells.count(cell => cell.ground == :door(shop))
  sacks = plan.cells.count(cell => cell.figure is some(:thief(_, _, sack)) and sack.has(shop))
  owner = "The {shop.keeper}'s"
  prove if fronts > 0 {
    any at in plan.squares() { plan.cell(at).ground == :shop(shop) }
  }

  var found = List<Text>()
  if fronts == 0 and (doors > 0 or sacks > 0) { found.push("{owner} shop is missing.") }
  if fronts > 1 { found.push("{owner} shop appears more than once.") }
  if plan.squares()
      .any(at => plan.cell(at).ground == :shop(shop) and not has_door(plan, at, shop)) {
    found.push("{owner} shop needs its doorstep beside it.")
  }

  if doors > 1 { found.push("{owner} doorstep appears more than once.") }
  if fronts > 0 and sacks == 0 {
    found.push("Nobody carries the {shop.keeper}'s {shop.thing}.")
  }

  if sacks > 1 {
    found.push("More than one thief carries the {shop.keeper}'s {shop.thing}.")
  }

  found
}

fn has_door(plan: Plan, front: Square, shop: Shop) -> Bool {
  claim if result { squares_of(plan, :door(shop)) > 0 }
  claim result == any way: Direction { plan.cell(front.toward(way)).ground == :door(shop) }

  Direction.all.any(way => plan.cell(front.toward(way)).ground == :door(shop))
}

fn pole_faults(plan: Plan, pole: Pole) -> List<Text> {
  claim result.is_empty() == has_sound_pole(plan, pole)

  signs = plan.cells.count(cell => cell.figure is some(:sign(_, joined)) and joined == pole)
  if signs is 0 | 2 { [] } else { ["The {pole.name} pole has to join exactly two signs."] }
}

// The owner's rules. A plan's type sees to the rest: its size, two poles at most, and one figure to
// a square.
pub spec fn is_sound(plan: Plan) -> Bool {
  has_sound_ground(plan)
    and has_sound_guardians(plan)
    and (every outfit: Outfit { has_sound_thief(plan, outfit) })
    and (every shop: Shop { has_sound_shop(plan, shop) })
    and (every pole: Pole { has_sound_pole(plan, pole) })
}

spec fn has_sound_ground(plan: Plan) -> Bool {
  squares_of(plan, :elders) == 1
    and squares_of(plan, :way_out) >= 1
    and (every at: Square {
      if plan.contains(at) { is_in_its_place(plan, at) }
    })
    and (every cell in plan.cells { cell.figure is none or cell.ground == :road })
}

spec fn is_in_its_place(plan: Plan, at: Square) -> Bool {
  is_inside = 0 < at.column < plan.width - 1 and 0 < at.row < plan.height - 1
  match plan.cell(at).ground {
    :way_out => not is_inside
    :road | :door(_) => is_inside
    else => true
  }
}

spec fn has_sound_guardians(plan: Plan) -> Bool {
  crimson = plan.cells.count(cell => cell.figure == :guardian(:clockwise))
  green = plan.cells.count(cell => cell.figure == :guardian(:counterclockwise))
  crimson + green >= 1 and crimson <= 1 and green <= 1
}

spec fn has_sound_thief(plan: Plan, outfit: Outfit) -> Bool {
  thieves = plan.cells.count(cell => cell.figure is some(:thief(worn, _, _)) and worn == outfit)
  (thieves == 1 or (thieves == 0 and outfit == :blue)) and every cell in plan.cells {
    if cell.figure is some(:thief(worn, _, sack)) and worn == outfit {
      any shop: Shop { sack.has(shop) }
    }
  }
}

spec fn has_sound_shop(plan: Plan, shop: Shop) -> Bool {
  fronts = squares_of(plan, :shop(shop))
  sacks = plan.cells.count(cell => cell.figure is some(:thief(_, _, sack)) and sack.has(shop))
  fronts <= 1 and squares_of(plan, :door(shop)) == fronts and sacks == fronts and every at: Square {
    if plan.cell(at).ground == :shop(shop) {
      any way: Direction { plan.cell(at.toward(way)).ground == :door(shop) }
    }
  }
}

spec fn has_sound_pole(plan: Plan, pole: Pole) -> Bool {
  signs = plan.cells.count(cell => cell.figure is some(:sign(_, joined)) and joined == pole)
  signs == 0 or signs == 2
}

spec fn squares_of(plan: Plan, ground: Ground) -> Int {
  plan.cells.count(cell => cell.ground == ground)
}
