// Builds a street at random around a route. Most drafts have no solution, and are thrown away.
import random { Rng }
import ../grid { Direction, Spin, Square }
import ../street { Ground, Guardian, Position, Shop, Sign, Street, Thief }
import ./route { Route, any_direction, any_square, height, is_inside, width }

pub data Recipe {
  spins: List<Spin>,
  corners: Int,
  has_pole: Bool,
  has_lagoon: Bool,
  has_partner: Bool,
}

pub type Draft { pub readonly street: Street, pub readonly start: Position, route: Route }

// This is none if something that the recipe asks for doesn't fit.
pub fn Draft.around(take route: Route, recipe: Recipe, edit rng: Rng) -> Draft? {
  start = Position {
    guardians: [],
    signs: route.corners.map(at => Sign { at, points: any_direction(edit rng) }),
    thieves: [Thief { at: route.squares[0], heading: route.heading, sack: [] }],
  }

  var draft = Draft { street: empty_square(), start, route }
  draft.put(try draft.route.squares.last(), :elders)
  if recipe.has_partner and not draft.add_partner(edit rng) { return none }
  if recipe.has_pole { draft.share_a_pole(edit rng) }
  for i, shop in rng.sample(Shop.all, 3) {
    if not draft.add_shop(shop, i, edit rng) { return none }
  }

  for spin in recipe.spins {
    draft.start.guardians.push(Guardian { at: try rng.choice(draft.free_road()), spin })
  }

  draft.open_ways_out()
  if recipe.has_lagoon { draft.flood(any_square(edit rng)) }
  draft.plant_trees(edit rng)
  draft
}

fn empty_square() -> Street {
  rows = List.filled_by(height, row => {
    List.filled_by(width, column => if is_inside(Square { column, row }) {
      Ground.road
    } else {
      :house
    })
  })

  Street { rows }
}

fn Draft.put(edit self, at: Square, ground: Ground) { @street.rows[at.row][at.column] = ground }

fn Draft.is_free_road(self, at: Square) -> Bool {
  @street.ground(at) == :road and not @start.is_taken(at)
}

// Whether something could be built here without blocking the route.
fn Draft.is_spare(self, at: Square) -> Bool {
  @street.ground(at) == :house or (@is_free_road(at) and not @route.squares.has(at))
}

fn Draft.free_road(self) -> List<Square> { @street.squares().filter(at => @is_free_road(at)) }

// The second thief joins the route from the side, at one of its first signs.
fn Draft.add_partner(edit self, edit rng: Rng) -> Bool {
  side = any_direction(edit rng)
  at = @route.corners[rng.below(2)].toward(side).toward(side)
  if not @is_free_road(at) { return false }
  @start.thieves.push(Thief { at, heading: side.opposite(), sack: [] })
  true
}

// Neighboring corners are in line with each other, so a straight pole can join them.
fn Draft.share_a_pole(edit self, edit rng: Rng) {
  first = rng.below(@start.signs.size - 1)
  @start.signs[first].pole = 1
  @start.signs[first + 1].pole = 1
}

// One door goes in each third of the route, so that the thief has to run most of it.
fn Draft.add_shop(edit self, shop: Shop, third: Int, edit rng: Rng) -> Bool {
  length = @route.squares.size
  stretch = @route.squares[length * third / 3..length * (third + 1) / 3]
  door = rng.choice(stretch.filter(at => @is_free_road(at))) else return false
  plots = Direction.all.map(side => door.toward(side)).filter(at => @is_spare(at))
  plot = rng.choice(plots) else return false
  @put(door, :door(shop))
  @put(plot, :shop(shop))
  @start.thieves[third % @start.thieves.size].sack.push(shop)
  true
}

// A sign that hangs at the edge of the street has a way out right beside it.
fn Draft.open_ways_out(edit self) {
  for at in @street.squares() {
    if @street.ground(at) == :house and @route.corners.any(corner => corner.is_beside(at)) {
      @put(at, :way_out)
    }
  }
}

// An arm of the lagoon crosses the street, and the route bridges it.
fn Draft.flood(edit self, through: Square) {
  for at in @street.squares() {
    if 0 <= at.column - through.column <= 1 and @is_spare(at) { @put(at, :water) }
  }
}

fn Draft.plant_trees(edit self, edit rng: Rng) {
  for at in @free_road() {
    if @is_spare(at) and rng.below(5) == 0 { @put(at, :tree) }
  }
}
