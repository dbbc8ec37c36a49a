import test_tabs { css, open_tab }
import ./grid { Square }
import ./soundness
import ./testing/painter { standing_shown }
import ./testing/player { score_shown }
import ./testing/plays { moves }
import ./testing/samples { mas_yard, plan_of, won }
import ./town

test "a won street comes back from its parcel" {
  number = each(1..=town.designs.size)
  design = town.designs[number - 1]
  draft = won(design.name, plan_of(number), design.solution)
  expect unpack(pack(draft)) == draft
}

test "so does any draft, however unsound" (width: Side, height: Side, cells: List<Cell>) {
  var plan = Plan.blank(width, height)
  for i, cell in cells { plan.set(plan.squares()[i % plan.cells.size], cell) }
  expect unpack(pack(Draft(" x ", plan))) == Draft(" x ", plan)
}

test "the largest street, with the longest name and win, fits an address" {
  var plan = plan_of(8).resized(9, 9)
  plan.set(Square { column: 6, row: 3 }, Cell { ground: :house })
  draft = won("W".repeat(24), plan, samples.win_in_200)
  expect pack(draft).size == 788 and unpack(pack(draft)) == draft
}

test "a parcel that's cut short, added to or has any one character changed is refused" {
  code = each(pack(mas_yard()), twice_round_by_a_run)
  for at in 0..code.size {
    expect unpack(code[..at]) is none
    for other in "0123456789abcdefAg ".chars {
      altered = "{code[..at]}{other}{code[at + 1..]}"
      expect altered == code or unpack(altered) is none
    }
  }

  expect unpack(code + each("0", "00", " ")) is none
}

// These have the right checksum.
fn forged(draft: Draft, at: Square, cell: Cell) -> Text {
  var plan = copy draft.plan
  plan.set(at, cell)
  sealed(contents(draft.name, plan, draft.win?.solution else []))
}

test "a parcel that's well formed is refused if its street is unsound, or its steps don't win" {
  (first, sign) = (won("One Good Turn", plan_of(1), ">>><>"), Square { column: 5, row: 2 })
  corner = Square { column: 0, row: 0 }
  expect unpack(forged(first, sign, Cell { ground: :road })) is none
  expect unpack(forged(mas_yard(), corner, Cell { ground: :elders })) is none
  expect unpack(forged(mas_yard(), corner, Cell { ground: :tree })) is not none
  expect unpack(sealed(contents("Long", plan_of(8), moves(samples.win_in_201)))) is none
}

test "no byte that's forged panics, or gives a win on an unsound street" (at: u8, byte: u8) {
  var bytes = contents("Ma", mas_yard().plan, moves(">><v^><"))
  bytes[Int(at) % bytes.size] = byte
  found = unpack(sealed(bytes))
  expect found?.win is none or soundness.faults((found else panic("it's there")).plan) == []
}

// Addresses like these have been sent to people.
test "each byte stands for what it always has" {
  expect pack(mas_yard())
    == "0105050b4d6127732059617264203201010101010100000001010000000501"
      + "00000d09010101040100000000000003000000008900050000000000000000"
      + "000000010103020001030644e85f"
  grounds: List<Ground> = [:road, :house, :tree, :water, :elders, :way_out]
  expect grounds.map(ground_code) == [0, 1, 2, 3, 4, 5]
  for i, shop in [Shop.barber, :tailor, :phones, :studio] {
    expect ground_of(8 + u8(i)) == :shop(shop) and ground_of(12 + u8(i)) == :door(shop)
    expect figure_of(195 + (u8(4) << i)) == :thief(:blue, :left, Sack.of([shop]))
  }

  expect figure_of(2) == :guardian(:clockwise)
  expect figure_of(8) == :sign(:up, :yellow) and figure_of(14) == :sign(:down, :blue)
}

// These three are from the page that let the Zangbeto pass. The first is street 2, won by six steps
// and a run.
const twice_round_by_a_run =
  "0107060b547769636520526f756e640101010101040101020000000d09010000000000010500000000000501"
    + "00000000000101010101010501000000000000000000000000000000000000000000000089000206000000000000000000000000000000000100020003ff94389094"

// Only passing wins this one.
const best_left_alone =
  "0106050f42657374204c65667420416c6f6e650101010101050101010000010500000001010101080c01010101"
    + "01040101000000000000000000020000008500060000000000000000000000000000ffffffff305039e6"

// Street 4, where half of a run was undone, and the rest taken by hand.
const finished_by_hand =
  "01070504476174650101010101010101020000080101040000000c00050100000000000101010101010101"
    + "0000000000000000000000000000000085000000000000000200000000000000000000010100ffff0200ab8e0265"

test "an old address or draft that ends in passes gets a run in their place" with test_tabs {
  tab = open_tab("/?painted={twice_round_by_a_run}")
  expect score_shown(tab) == "0 steps · par 6"
  tab.press("up")
  expect tab.stored(:local, "painted-steps/{twice_round_by_a_run}") is not none
  expect standing_shown(painter.open_saved_draft(twice_round_by_a_run))
    == "This street has been won in 7 steps, and can be shared."
}

test "with no such run, or an earlier pass, the address is refused and the draft loses only its win"
    with test_tabs {
  (code, kept) = each(
    (best_left_alone, Draft("Best Left Alone", samples.best_left_alone("::"))),
    (finished_by_hand, Draft("Gate", plan_of(4))),
  )

  expect unpack(code) == kept
  expect open_tab("/?painted={code}").is_visible("This street can't be opened.")
  tab = painter.open_saved_draft(code)
  expect tab.value("Name") == kept.name
  expect standing_shown(tab) == "This street is sound. It can be shared once it's been won."
}

test "a painted street that can no longer be opened keeps its best score" with test_tabs {
  tab = test_tabs.open_blank_tab()
  entry = `{"name":"Best Left Alone","rank":1,"best":{"steps":4,"par":4}}`
  tab.store(:local, "painted/{best_left_alone}", entry)
  tab.store(:local, "last-painted", "\"{best_left_alone}\"")
  tab.visit("/")
  tab.click("Streets")
  expect tab.address() == "/?street=1"
    and tab.is_visible("Best Left Alone, solved in 4 steps, par 4")
}

test "a damaged address says so, offers the board and saves nothing" with test_tabs {
  (yard, first) = (mas_yard(), won("One Good Turn", plan_of(1), ">>><>"))
  code = each(
    pack(yard).first_bytes(pack(yard).size / 2),
    forged(first, Square { column: 5, row: 2 }, Cell { ground: :road }),
    forged(yard, Square { column: 0, row: 0 }, Cell { ground: :elders }),
    pack(Draft("Never Won", yard.plan)),
    "",
  )

  tab = open_tab("/?street=1")
  tab.press("right")
  before = player.all_saved(tab)
  tab.visit("/?painted={code}")
  expect tab.is_visible("This street can't be opened.") and tab.count(css(".board")) == 0
  for key in ["right", "z", "y", "r", "h"] { tab.press(key) }
  tab.click("The barber's board")
  expect tab.count(css("[aria-current]")) == 0
  tab.click("Street 1, begun, not yet solved")
  expect player.steps_shown(tab) == 1 and player.all_saved(tab) == before
}
