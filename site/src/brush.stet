// What the painter can do to a square, and the words for what's on it.
import ./grid { Direction, Spin, Square, turned }
import ./plan { Cell, Figure, Outfit, Plan, Pole, Sack }
import ./street { Ground, Shop }

// `pointer` paints nothing, so that a square can be chosen and left as it is.
pub type Brush = pointer | eraser | ground(Ground) | sign | guardian(Spin) | thief(Outfit)

const plain_grounds: List<Ground> = [:road, :house, :tree, :water, :way_out, :elders]

pub const all: List<Brush> = [Brush.pointer, :eraser, :sign]
  + Spin.all.map(spin => Brush.guardian(spin))
  + Outfit.all.map(outfit => Brush.thief(outfit))
  + plain_grounds.map(ground => Brush.ground(ground))
  + Shop.all.flat_map(shop => [Brush.ground(:shop(shop)), :ground(:door(shop))])

pub type Stroke = paint(Brush) | turn | point(Direction) | join(Pole?) | carry(Shop, Bool)

// A stroke that doesn't suit what's on the square changes nothing.
pub fn struck(take plan: Plan, at: Square, stroke: Stroke) -> Plan {
  Cell { ground, figure } = plan.cell(at)
  match stroke {
    :paint(:pointer) => {}
    :paint(:eraser) if figure is not none => plan.set(at, Cell { ground })
    :paint(:eraser) => plan.set(at, Cell { ground: if plan.is_edge(at) { :house } else { :road } })
    :paint(:ground(fresh)) => plan.set(at, Cell { ground: fresh, figure })
    :paint(:sign) if figure is some(:sign(_, _)) => {}
    :paint(brush) => {
      placed = lift(edit plan, brush) else brush.sample().figure
      plan.set(at, Cell { ground, figure: placed })
    }
    else => plan.set(at, Cell { ground, figure: figure.map(it => adjusted(it, stroke)) })
  }

  plan
}

// A street has only one of each Zangbeto and thief, so painting one takes it from where it was.
fn lift(edit plan: Plan, brush: Brush) -> Figure? {
  from = try plan.squares().first_where(at => {
    match plan.cell(at).figure {
      some(:guardian(spin)) => brush == :guardian(spin)
      some(:thief(outfit, _, _)) => brush == :thief(outfit)
      else => false
    }
  })

  Cell { ground, figure } = plan.cell(from)
  plan.set(from, Cell { ground })
  figure
}

fn adjusted(figure: Figure, stroke: Stroke) -> Figure {
  match (figure, stroke) {
    (:sign(way, pole), :turn) => :sign(turned(way, :clockwise), pole)
    (:sign(_, pole), :point(way)) => :sign(way, pole)
    (:sign(way, _), :join(pole)) => :sign(way, pole)
    (:thief(outfit, way, sack), :turn) => :thief(outfit, turned(way, :clockwise), sack)
    (:thief(outfit, _, sack), :point(way)) => :thief(outfit, way, sack)
    (:thief(outfit, way, sack), :carry(shop, is_carried)) => {
      shops = Shop.all.filter(it => if it == shop { is_carried } else { sack.has(it) })
      :thief(outfit, way, Sack.of(shops))
    }
    else => figure
  }
}

// What the brush makes of a bare square of road.
pub fn Brush.sample(self) -> Cell {
  match self {
    :pointer | :eraser => Cell { ground: :road }
    :ground(ground) => Cell { ground }
    :sign => Cell { ground: :road, figure: :sign(:right, none) }
    :guardian(spin) => Cell { ground: :road, figure: :guardian(spin) }
    :thief(outfit) => Cell { ground: :road, figure: :thief(outfit, :right, Sack {}) }
  }
}

pub fn Brush.label(self) -> Text {
  match self {
    :pointer => "Select"
    :eraser => "Eraser"
    :sign => "Sign"
    :guardian(spin) => "{spin.color} Zangbeto"
    :thief(outfit) => "Thief in {outfit.name}"
    :ground(:road) => "Road"
    :ground(:house) => "House"
    :ground(:tree) => "Tree"
    :ground(:water) => "Water"
    :ground(:way_out) => "Way out"
    :ground(:elders) => "Elders' mat"
    :ground(:shop(shop)) => "{owner(shop)} shop"
    :ground(:door(shop)) => "{owner(shop)} doorstep"
  }
}

fn owner(shop: Shop) -> Text { "{shop.keeper[..1].upper_ascii()}{shop.keeper[1..]}'s" }

// Columns and rows are counted from 1 for the painter.
pub fn describe(plan: Plan, at: Square) -> Text {
  cell = plan.cell(at)
  ground = Brush.ground(cell.ground).label()
  words = if cell.figure is some(figure) {
    "{in_words(figure)}, on {ground.lower_ascii()}"
  } else {
    ground
  }

  "Column {at.column + 1}, row {at.row + 1}: {words}"
}

fn in_words(figure: Figure) -> Text {
  match figure {
    :sign(way, none) => "Sign pointing {way.name}"
    :sign(way, some(pole)) => "Sign pointing {way.name}, with the {pole.name} pole"
    :guardian(spin) => "{spin.color} Zangbeto, {spin.name}"
    :thief(outfit, way, sack) => {
      things = sack.shops().map(shop => "the {shop.thing}")
      load = if things.is_empty() { "nothing" } else { things.join(" and ") }
      "Thief in {outfit.name}, heading {way.name} with {load}"
    }
  }
}
