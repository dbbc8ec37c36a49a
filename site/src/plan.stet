// A street as it's painted, square by square. It needn't be sound.
import ./grid { Direction, Spin, Square }
import ./street { Ground, Guardian, Position, Shop, Sign, Street, Thief }

pub const shortest_side = 5
pub const longest_side = 9

pub type Side = Int where shortest_side <= it <= longest_side

pub table Pole | number: Int {
  yellow       | 1
  blue         | 2
}

// The thieves, in the order that a position lists them.
pub type Outfit = white | blue

pub data Sack {
  barber: Bool = false,
  tailor: Bool = false,
  phones: Bool = false,
  studio: Bool = false,
}

pub fn Sack.of(shops: [Shop]) -> Sack {
  Sack {
    barber: shops.has(:barber),
    tailor: shops.has(:tailor),
    phones: shops.has(:phones),
    studio: shops.has(:studio),
  }
}

pub fn Sack.has(self, shop: Shop) -> Bool {
  match shop {
    :barber => @barber
    :tailor => @tailor
    :phones => @phones
    :studio => @studio
  }
}

pub fn Sack.shops(self) -> List<Shop> {
  claim every shop: Shop { result.has(shop) == @has(shop) }

  Shop.all.filter(shop => @has(shop))
}

pub type Figure = sign(Direction, Pole?) | guardian(Spin) | thief(Outfit, Direction, Sack)

// A square has room for one figure, so no two can start on the same one.
pub data Cell { ground: Ground, figure: Figure? = none }

// The cells are in reading order.
pub type Plan {
  pub readonly width: Side,
  pub readonly height: Side,
  pub readonly cells: List<Cell>,
}
  claim @cells.size == @width * @height

pub fn Plan.of(width: Side, height: Side, take cells: List<Cell>) -> Plan? {
  if cells.size == width * height { Plan { width, height, cells } } else { none }
}

fn Plan.filled_by(width: Side, height: Side, cell_at: fn(Square) -> Cell) -> Plan {
  cells = List.filled_by(width * height, i => cell_at(Square { column: i % width, row: i / width }))
  Plan { width, height, cells }
}

// A yard of road, ringed by houses.
pub fn Plan.blank(width: Side, height: Side) -> Plan {
  Plan.filled_by(width, height, at => {
    is_inside = 0 < at.column < width - 1 and 0 < at.row < height - 1
    Cell { ground: if is_inside { :road } else { :house } }
  })
}

// Every street of the game is of a size that can be painted.
pub fn Plan.copied(street: Street, start: Position) -> Plan {
  Plan.filled_by(street.width(), street.height(), at => Cell {
    ground: street.ground(at),
    figure: figure_at(start, at),
  })
}

fn figure_at(start: Position, at: Square) -> Figure? {
  if start.signs.first_where(it => it.at == at) is some(sign) {
    return :sign(sign.points, Pole.all.first_where(pole => sign.pole == pole.number))
  }

  for i, thief in start.thieves {
    if thief.at == at {
      return :thief(Outfit.all[i], thief.heading, Sack.of(thief.sack))
    }
  }

  :guardian((try start.guardians.first_where(it => it.at == at)).spin)
}

// This cuts, or adds houses, at the right and bottom.
pub fn Plan.resized(self, width: Side, height: Side) -> Plan {
  Plan.filled_by(width, height, at => @cell(at))
}

pub fn Plan.contains(self, at: Square) -> Bool { 0 <= at.column < @width and 0 <= at.row < @height }

pub fn Plan.is_edge(self, at: Square) -> Bool {
  at.column == 0 or at.row == 0 or at.column == @width - 1 or at.row == @height - 1
}

// Every square, in reading order.
pub fn Plan.squares(self) -> List<Square> {
  claim every at: Square { result.has(at) == @contains(at) }
  claim result.size == @cells.size and every i, cell in @cells { @cell(result[i]) == cell }

  squares = List.filled_by(@cells.size, i => Square { column: i % @width, row: i / @width })
  prove every at: Square {
    if @contains(at) { squares[at.row * @width + at.column] == at }
  }

  squares
}

// As in a street, everything past the edge counts as a house.
pub fn Plan.cell(self, at: Square) -> Cell {
  if @contains(at) { @cells[at.row * @width + at.column] } else { Cell { ground: :house } }
}

pub fn Plan.set(edit self, at: Square, cell: Cell) {
  require @contains(at)

  @cells[at.row * @width + at.column] = cell
}

pub fn Plan.street(self) -> Street {
  rows = List.filled_by(
    @height,
    row => List.filled_by(@width, column => @cell(Square { column, row }).ground),
  )
  Street { rows }
}

pub fn Plan.start(self) -> Position {
  Position {
    guardians: @squares().filter_map(at => @guardian_at(at)),
    signs: @squares().filter_map(at => @sign_at(at)),
    thieves: @thieves_in(:white) + @thieves_in(:blue),
  }
}

fn Plan.guardian_at(self, at: Square) -> Guardian? {
  some(:guardian(spin)) = @cell(at).figure else return none
  Guardian { at, spin }
}

fn Plan.sign_at(self, at: Square) -> Sign? {
  some(:sign(points, pole)) = @cell(at).figure else return none
  Sign { at, points, pole: pole?.number }
}

pub fn Plan.thieves_in(self, outfit: Outfit) -> List<Thief> {
  @squares().filter_map(at => @thief_at(at, outfit))
}

fn Plan.thief_at(self, at: Square, outfit: Outfit) -> Thief? {
  some(:thief(worn, heading, sack)) = @cell(at).figure else return none
  if worn == outfit { Thief { at, heading, sack: sack.shops() } } else { none }
}

// The street that's played has the ground that was painted, and houses beyond it.
pub proof fn the_ground_is_as_painted(plan: Plan, at: Square) {
  claim plan.street().ground(at) == plan.cell(at).ground
}

// It starts with each figure that was painted, just as it was painted, and with no other.
pub proof fn the_figures_are_as_painted(plan: Plan, at: Square) {
  spec figure = plan.cell(at).figure
  claim every spin: Spin {
    plan.start().guardians.has(Guardian { at, spin }) == (figure == :guardian(spin))
  }

  claim every sign: Sign {
    if sign.at == at {
      plan.start().signs.has(sign)
        == (figure is some(:sign(points, pole))
          and sign.points == points
          and sign.pole == pole?.number)
    }
  }

  claim every thief: Thief {
    if thief.at == at {
      plan.start().thieves.has(thief)
        == (figure is some(:thief(_, heading, sack))
          and thief.heading == heading
          and thief.sack == sack.shops())
    }
  }
}
