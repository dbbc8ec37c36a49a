// A draft as text, for an address or the browser's storage. It's these bytes, in hex, since a chat
// app may drop a dash or an underscore from the end of a link:
//
//     a version, the width, the height, and the size of the name
//     the name
//     each square's ground, and then each square's figure
//     each move of the win, if there is one, as a signed byte
//     four bytes of checksum
//
// People's addresses hold these numbers, so they can't change their meaning.
import codec
import crc
import ./bookmark { code_of, move_of, pass }
import ./draft { Draft }
import ./grid { Direction, Spin }
import ./name { Name }
import ./plan { Cell, Figure, Outfit, Plan, Pole, Sack, Side }
import ./promises { replayed }
import ./rules { Move }
import ./soundness
import ./street { Ground, Position, Shop, Street }

const version = 1
const header_size = 4
const checksum_size = 4

pub fn pack(draft: Draft) -> Text {
  sealed(contents(draft.name, draft.plan, draft.win?.solution else []))
}

// This is none unless the text is exactly what `pack` gives for some draft, or gave when a win
// could have passes. Such a win ends in today's run instead, or else it's dropped.
pub fn unpack(code: Str) -> Draft? {
  claim if result is some(found) {
    pack(found) == code or any moves: List<Move> {
      moves.has(pass) and sealed(contents(found.name, found.plan, moves)) == code
    }
  }

  bytes = try codec.from_hex(code)
  if bytes.size < checksum_size { return none }
  (name, plan, moves) = try read_contents(bytes[..bytes.size - checksum_size])

  // This tests the version and the checksum, and leaves a street no second spelling.
  if sealed(contents(name, plan, moves)) != code { return none }

  var found = Draft(name, plan)
  if not moves.has(pass) {
    return if moves.is_empty() or found.record_win(moves) { found } else { none }
  }

  // An unsound plan could have any number of guardians to search through.
  if soundness.faults(plan).is_empty()
      and bookmark.without_passes(plan.street(), plan.start(), moves) is some(steps) {
    _ = found.record_win(steps)
  }

  found
}

fn sealed(take bytes: List<u8>) -> Text {
  bytes.put_be32(crc.crc32(0, bytes))
  codec.hex(bytes)
}

fn contents(name: Name, plan: Plan, moves: [Move]) -> List<u8> {
  var bytes: List<u8> = [version, u8(plan.width), u8(plan.height), u8(name.size)]
  bytes.extend(name)
  bytes.extend(plan.cells.map(cell => ground_code(cell.ground)))
  bytes.extend(plan.cells.map(cell => figure_code(cell.figure)))
  bytes.extend(moves.map(move => u8.wrap(i8(code_of(move)))))
  bytes
}

fn read_contents(bytes: [u8]) -> (Name, Plan, List<Move>)? {
  if bytes.size < header_size { return none }
  (width, height) = (try Side.of(bytes[1]), try Side.of(bytes[2]))
  grounds = header_size + Int(bytes[3])
  figures = grounds + width * height
  steps = figures + width * height
  if bytes.size < steps { return none }

  name = try Name.of(try bytes[header_size..grounds].utf8())
  cells = List.filled_by(width * height, i => Cell {
    ground: ground_of(bytes[grounds + i]),
    figure: figure_of(bytes[figures + i]),
  })

  (name, try Plan.of(width, height, cells), bytes[steps..].map(code => move_of(i8.wrap(code))))
}

table ground_code(ground: Ground) -> u8 {
  :road       => 0
  :house      => 1
  :tree       => 2
  :water      => 3
  :elders     => 4
  :way_out    => 5
  :shop(shop) => 8 + u8(Int(shop))
  :door(shop) => 12 + u8(Int(shop))
}

// Here and in `figure_of`, a code that's never written is caught when the draft is packed again.
table ground_of(code: u8) -> Ground {
  0      => :road
  1      => :house
  2      => :tree
  3      => :water
  4      => :elders
  5      => :way_out
  6..=11 => :shop(Shop.all[code % 4])
  else   => :door(Shop.all[code % 4])
}

fn figure_code(figure: Figure?) -> u8 {
  u8(match figure {
    none => 0
    some(:guardian(spin)) => 2 + Int(spin)
    some(:sign(points, none)) => 4 + Int(points)
    some(:sign(points, some(pole))) => 8 + 4 * Int(pole) + Int(points)
    some(:thief(outfit, heading, sack)) =>
      128 + 64 * Int(outfit) + 4 * sack_code(sack) + Int(heading)
  })
}

fn figure_of(code: u8) -> Figure? {
  way = Direction.all[code % 4]
  match code {
    0..=1 => none
    2..=3 => :guardian(Spin.all[code % 2])
    4..=7 => :sign(way, none)
    8..=127 => :sign(way, Pole.all[code / 4 % 2])
    else => :thief(Outfit.all[code / 64 % 2], way, sack_of(code / 4 % 16))
  }
}

fn sack_code(sack: Sack) -> Int {
  Int(sack.barber) + 2 * Int(sack.tailor) + 4 * Int(sack.phones) + 8 * Int(sack.studio)
}

fn sack_of(code: u8) -> Sack {
  Sack {
    barber: code % 2 == 1,
    tailor: code / 2 % 2 == 1,
    phones: code / 4 % 2 == 1,
    studio: code / 8 % 2 == 1,
  }
}

// A draft that's saved or sent comes back with the same name, squares and win.
pub proof fn a_draft_arrives_as_it_was_painted(draft: Draft) {
  claim if unpack(pack(draft)) returns found { found == draft }

  moves = draft.win?.solution else []
  a_win_has_no_pass(draft.plan.street(), draft.plan.start(), moves)
  contents_read_back(draft.name, draft.plan, moves)
}

proof fn a_win_has_no_pass(street: Street, start: Position, moves: [Move]) {
  claim if replayed(street, start, moves) is not none { not moves.has(pass) }

  if moves.size > 0 { a_win_has_no_pass(street, start, moves[..moves.size - 1]) }
}

proof fn contents_read_back(name: Name, plan: Plan, moves: [Move]) {
  claim if contents(name, plan, moves) returns bytes {
    read_contents(bytes) is some(found) and found.0 == name and found.1 == plan and found.2 == moves
  }

  // Each byte stands for just one thing, so the rest is a matter of where each part begins.
  prove every ground: Ground { ground_of(ground_code(ground)) == ground }
  prove every figure: Figure? { figure_of(figure_code(figure)) == figure }
}

// That leaves a site over 1,200 characters for the rest of an address.
pub proof fn a_parcel_is_short(draft: Draft) { claim pack(draft).size <= 788 }
