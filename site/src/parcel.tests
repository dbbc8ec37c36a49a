import test_tabs { css, open_tab }
import ./grid { Square }
import ./soundness
import ./testing/player
import ./testing/plays { moves }
import ./testing/samples { mas_yard, plan_of, twice_round_by_a_run, won }
import ./town

test "a won street comes back from its parcel" {
  number = each(1..=town.designs.size)
  design = town.designs[number - 1]
  draft = won(design.name, plan_of(number), design.solution)
  expect unpack(pack(draft)) == draft
}

test "so does any draft, however unsound" (width: Side, height: Side, cells: List<Cell>) {
  var plan = Plan.blank(width, height)
  for i, cell in cells { plan.set(plan.squares()[i % plan.cells.size], cell) }
  expect unpack(pack(Draft(" x ", plan))) == Draft(" x ", plan)
}

test "the largest street, with the longest name and win, fits an address" {
  var plan = plan_of(8).resized(9, 9)
  plan.set(Square { column: 6, row: 3 }, Cell { ground: :house })
  draft = won("W".repeat(24), plan, samples.win_in_200)
  expect pack(draft).size == 788 and unpack(pack(draft)) == draft
}

test "a parcel that's cut short, added to or has any one character changed is refused" {
  code = each(pack(mas_yard()), twice_round_by_a_run)
  for at in 0..code.size {
    expect unpack(code[..at]) is none
    for other in "0123456789abcdefAg ".chars {
      altered = "{code[..at]}{other}{code[at + 1..]}"
      expect altered == code or unpack(altered) is none
    }
  }

  expect unpack(code + each("0", "00", " ")) is none
}

// These have the right checksum.
fn forged(draft: Draft, at: Square, cell: Cell) -> Text {
  var plan = copy draft.plan
  plan.set(at, cell)
  sealed(contents(draft.name, plan, codes_of_win(draft)))
}

test "a parcel that's well formed is refused if its street is unsound, or its steps don't win" {
  (first, sign) = (won("One Good Turn", plan_of(1), ">>><>"), Square { column: 5, row: 2 })
  corner = Square { column: 0, row: 0 }
  expect unpack(forged(first, sign, Cell { ground: :road })) is none
  expect unpack(forged(mas_yard(), corner, Cell { ground: :elders })) is none
  expect unpack(forged(mas_yard(), corner, Cell { ground: :tree })) is not none
  expect unpack(sealed(contents("Long", plan_of(8), moves(samples.win_in_201).map(code_of))))
    is none
}

test "no byte that's forged panics, or gives a win on an unsound street" (at: u8, byte: u8) {
  var bytes = contents("Ma", mas_yard().plan, moves(">><v^><").map(code_of))
  bytes[Int(at) % bytes.size] = byte
  found = unpack(sealed(bytes))
  expect found?.win is none or soundness.faults((found else panic("it's there")).plan) == []
}

// Addresses like these have been sent to people.
test "each byte stands for what it always has" {
  expect pack(mas_yard())
    == "0105050b4d6127732059617264203201010101010100000001010000000501"
      + "00000d09010101040100000000000003000000008900050000000000000000"
      + "000000010103020001030644e85f"
  grounds: List<Ground> = [:road, :house, :tree, :water, :elders, :way_out]
  expect grounds.map(ground_code) == [0, 1, 2, 3, 4, 5]
  for i, shop in [Shop.barber, :tailor, :phones, :studio] {
    expect ground_of(8 + u8(i)) == :shop(shop) and ground_of(12 + u8(i)) == :door(shop)
    expect figure_of(195 + (u8(4) << i)) == :thief(:blue, :left, Sack.of([shop]))
  }

  expect figure_of(2) == :guardian(:clockwise)
  expect figure_of(8) == :sign(:up, :yellow) and figure_of(14) == :sign(:down, :blue)
}

test "a damaged address says so, offers the board and saves nothing" with test_tabs {
  (yard, first) = (mas_yard(), won("One Good Turn", plan_of(1), ">>><>"))
  code = each(
    pack(yard).first_bytes(pack(yard).size / 2),
    forged(first, Square { column: 5, row: 2 }, Cell { ground: :road }),
    forged(yard, Square { column: 0, row: 0 }, Cell { ground: :elders }),
    pack(Draft("Never Won", yard.plan)),
    "",
  )

  tab = open_tab("/?street=1")
  tab.press("right")
  before = player.all_saved(tab)
  tab.visit("/?painted={code}")
  expect tab.is_visible("This street can't be opened.") and tab.count(css(".board")) == 0
  for key in ["right", "z", "y", "r", "h"] { tab.press(key) }
  tab.click("The barber's board")
  expect tab.count(css("[aria-current]")) == 0
  tab.click("Street 1, begun, not yet solved")
  expect player.steps_shown(tab) == 1 and player.all_saved(tab) == before
}
