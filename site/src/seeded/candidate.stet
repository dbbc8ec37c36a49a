// Builds a street at random around a track. Most candidates have no solution, and are thrown away.
import random { Rng }
import ../grid { Direction, Spin, Square }
import ../street { Ground, Guardian, Position, Shop, Sign, Street, Thief }
import ./track { Track, any_direction, any_square, height, is_inside, width }

pub data Recipe {
  spins: List<Spin>,
  corners: Int,
  has_pole: Bool,
  has_lagoon: Bool,
  has_partner: Bool,
}

pub type Candidate { pub readonly street: Street, pub readonly start: Position, track: Track }

// This is none if something that the recipe asks for doesn't fit.
pub fn Candidate.around(take track: Track, recipe: Recipe, edit rng: Rng) -> Candidate? {
  start = Position {
    guardians: [],
    signs: track.corners.map(at => Sign { at, points: any_direction(edit rng) }),
    thieves: [Thief { at: track.squares[0], heading: track.heading, sack: [] }],
  }

  var candidate = Candidate { street: empty_square(), start, track }
  candidate.put(try candidate.track.squares.last(), :elders)
  if recipe.has_partner and not candidate.add_partner(edit rng) { return none }
  if recipe.has_pole { candidate.share_a_pole(edit rng) }
  for i, shop in rng.sample(Shop.all, 3) {
    if not candidate.add_shop(shop, i, edit rng) { return none }
  }

  for spin in recipe.spins {
    candidate.start.guardians.push(Guardian { at: try rng.choice(candidate.free_road()), spin })
  }

  candidate.open_ways_out()
  if recipe.has_lagoon { candidate.flood(any_square(edit rng)) }
  candidate.plant_trees(edit rng)
  candidate
}

fn empty_square() -> Street {
  rows = List.filled_by(height, row => {
    List.filled_by(width, column => if is_inside(Square { column, row }) {
      Ground.road
    } else {
      :house
    })
  })

  Street { rows }
}

fn Candidate.put(edit self, at: Square, ground: Ground) { @street.rows[at.row][at.column] = ground }

fn Candidate.is_free_road(self, at: Square) -> Bool {
  @street.ground(at) == :road and not @start.is_taken(at)
}

// Whether something could be built here without blocking the track.
fn Candidate.is_spare(self, at: Square) -> Bool {
  @street.ground(at) == :house or (@is_free_road(at) and not @track.squares.has(at))
}

fn Candidate.free_road(self) -> List<Square> { @street.squares().filter(at => @is_free_road(at)) }

// The second thief joins the track from the side, at one of its first signs.
fn Candidate.add_partner(edit self, edit rng: Rng) -> Bool {
  side = any_direction(edit rng)
  at = @track.corners[rng.below(2)].toward(side).toward(side)
  if not @is_free_road(at) { return false }
  @start.thieves.push(Thief { at, heading: side.opposite(), sack: [] })
  true
}

// Neighboring corners are in line with each other, so a straight pole can join them.
fn Candidate.share_a_pole(edit self, edit rng: Rng) {
  first = rng.below(@start.signs.size - 1)
  @start.signs[first].pole = 1
  @start.signs[first + 1].pole = 1
}

// One door goes in each third of the track, so that the thief has to run most of it.
fn Candidate.add_shop(edit self, shop: Shop, third: Int, edit rng: Rng) -> Bool {
  length = @track.squares.size
  stretch = @track.squares[length * third / 3..length * (third + 1) / 3]
  door = rng.choice(stretch.filter(at => @is_free_road(at))) else return false
  plots = Direction.all.map(side => door.toward(side)).filter(at => @is_spare(at))
  plot = rng.choice(plots) else return false
  @put(door, :door(shop))
  @put(plot, :shop(shop))
  @start.thieves[third % @start.thieves.size].sack.push(shop)
  true
}

// A sign that hangs at the edge of the street has a way out right beside it.
fn Candidate.open_ways_out(edit self) {
  for at in @street.squares() {
    if @street.ground(at) == :house and @track.corners.any(corner => corner.is_beside(at)) {
      @put(at, :way_out)
    }
  }
}

// An arm of the lagoon crosses the street, and the track bridges it.
fn Candidate.flood(edit self, through: Square) {
  for at in @street.squares() {
    if 0 <= at.column - through.column <= 1 and @is_spare(at) { @put(at, :water) }
  }
}

fn Candidate.plant_trees(edit self, edit rng: Rng) {
  for at in @free_road() {
    if @is_spare(at) and rng.below(5) == 0 { @put(at, :tree) }
  }
}
