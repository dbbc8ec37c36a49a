// A draft as text, for an address or the browser's storage. It's these bytes, in hex, since a chat
// app may drop a dash or an underscore from the end of a link:
//
//     a version, the width, the height, and the size of the name
//     the name
//     each square's ground, and then each square's figure
//     the code of each move of the win, if there is one, as a signed byte
//     four bytes of checksum
//
// People's addresses hold these numbers, so they can't change their meaning.
import codec
import crc
import ./draft { Draft }
import ./grid { Direction, Spin }
import ./move_codes { code_of, move_of }
import ./name { Name }
import ./old_passes { pass_code }
import ./plan { Cell, Figure, Outfit, Plan, Pole, Sack, Side }
import ./promises { replayed }
import ./rules { Move }
import ./soundness
import ./street { Ground, Position, Shop, Street }

const version = 1
const header_size = 4
const checksum_size = 4

pub fn pack(draft: Draft) -> Text {
  sealed(contents(draft.name, draft.plan, codes_of_win(draft)))
}

fn codes_of_win(draft: Draft) -> List<Int> { draft.win?.solution.map(code_of) else [] }

// This is none unless the text is exactly what `pack` gives for some draft, or gave when a win
// could have passes.
pub fn unpack(code: Str) -> Draft? {
  claim if result is some(found) {
    pack(found) == code or any win_codes: List<Int> {
      win_codes.has(pass_code) and sealed(contents(found.name, found.plan, win_codes)) == code
    }
  }

  bytes = try codec.from_hex(code)
  if bytes.size < checksum_size { return none }
  (name, plan, win_codes) = try read_contents(bytes[..bytes.size - checksum_size])

  // Packing it again tests the version and the checksum, and leaves a street no second spelling.
  if old_passes.are_in(win_codes) {
    if sealed(contents(name, plan, win_codes)) != code { return none }
    return old_passes.draft_of(name, plan, win_codes)
  }

  var found = Draft(name, plan)
  if not win_codes.is_empty() and not found.record_win(win_codes.map(move_of)) { return none }
  if pack(found) == code { found } else { none }
}

fn sealed(take bytes: List<u8>) -> Text {
  bytes.put_be32(crc.crc32(0, bytes))
  codec.hex(bytes)
}

fn contents(name: Name, plan: Plan, win_codes: [Int]) -> List<u8> {
  var bytes: List<u8> = [version, u8(plan.width), u8(plan.height), u8(name.size)]
  bytes.extend(name)
  bytes.extend(plan.cells.map(cell => ground_code(cell.ground)))
  bytes.extend(plan.cells.map(cell => figure_code(cell.figure)))
  bytes.extend(win_codes.map(code => u8.wrap(i8(code))))
  bytes
}

fn read_contents(bytes: [u8]) -> (Name, Plan, List<Int>)? {
  if bytes.size < header_size { return none }
  (width, height) = (try Side.of(bytes[1]), try Side.of(bytes[2]))
  grounds = header_size + Int(bytes[3])
  figures = grounds + width * height
  steps = figures + width * height
  if bytes.size < steps { return none }

  name = try Name.of(try bytes[header_size..grounds].utf8())
  cells = List.filled_by(width * height, i => Cell {
    ground: ground_of(bytes[grounds + i]),
    figure: figure_of(bytes[figures + i]),
  })

  (name, try Plan.of(width, height, cells), bytes[steps..].map(byte => Int(i8.wrap(byte))))
}

table ground_code(ground: Ground) -> u8 {
  :road       => 0
  :house      => 1
  :tree       => 2
  :water      => 3
  :elders     => 4
  :way_out    => 5
  :shop(shop) => 8 + u8(Int(shop))
  :door(shop) => 12 + u8(Int(shop))
}

// Here and in `figure_of`, a code that's never written is caught when the draft is packed again.
table ground_of(code: u8) -> Ground {
  0      => :road
  1      => :house
  2      => :tree
  3      => :water
  4      => :elders
  5      => :way_out
  6..=11 => :shop(Shop.all[code % 4])
  else   => :door(Shop.all[code % 4])
}

fn figure_code(figure: Figure?) -> u8 {
  u8(match figure {
    none => 0
    some(:guardian(spin)) => 2 + Int(spin)
    some(:sign(points, none)) => 4 + Int(points)
    some(:sign(points, some(pole))) => 8 + 4 * Int(pole) + Int(points)
    some(:thief(outfit, heading, sack)) =>
      128 + 64 * Int(outfit) + 4 * sack_code(sack) + Int(heading)
  })
}

fn figure_of(code: u8) -> Figure? {
  way = Direction.all[code % 4]
  match code {
    0..=1 => none
    2..=3 => :guardian(Spin.all[code % 2])
    4..=7 => :sign(way, none)
    8..=127 => :sign(way, Pole.all[code / 4 % 2])
    else => :thief(Outfit.all[code / 64 % 2], way, sack_of(code / 4 % 16))
  }
}

fn sack_code(sack: Sack) -> Int {
  Int(sack.barber) + 2 * Int(sack.tailor) + 4 * Int(sack.phones) + 8 * Int(sack.studio)
}

fn sack_of(code: u8) -> Sack {
  Sack {
    barber: code % 2 == 1,
    tailor: code / 2 % 2 == 1,
    phones: code / 4 % 2 == 1,
    studio: code / 8 % 2 == 1,
  }
}

// A draft that's saved or sent comes back with the same name, squares and win.
pub proof fn a_draft_arrives_as_it_was_painted(draft: Draft) {
  claim if unpack(pack(draft)) returns found { found == draft }

  moves = draft.win?.solution else []
  a_win_has_no_pass(draft.plan.street(), draft.plan.start(), moves)
  prove not old_passes.are_in(codes_of_win(draft)) and codes_of_win(draft).map(move_of) == moves
  contents_read_back(draft.name, draft.plan, codes_of_win(draft))
}

proof fn a_win_has_no_pass(street: Street, start: Position, moves: [Move]) {
  claim if replayed(street, start, moves) is not none {
    every move in moves { move.guardian >= 0 }
  }

  if moves.size > 0 { a_win_has_no_pass(street, start, moves[..moves.size - 1]) }
}

proof fn contents_read_back(name: Name, plan: Plan, win_codes: [Int]) {
  claim if contents(name, plan, win_codes) returns bytes {
    read_contents(bytes) is some(found)
      and found.0 == name
      and found.1 == plan
      and found.2 == win_codes
  }

  // Each byte stands for just one thing, so the rest is a matter of where each part begins.
  prove every ground: Ground { ground_of(ground_code(ground)) == ground }
  prove every figure: Figure? { figure_of(figure_code(figure)) == figure }
}

// That leaves a site over 1,200 characters for the rest of an address.
pub proof fn a_parcel_is_short(draft: Draft) { claim pack(draft).size <= 788 }
