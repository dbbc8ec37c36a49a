// From painting a street to a friend's opening it.
import test_tabs { BrowserTab, css, open_tab, role, wait }
import ./testing/painter { finding_shown, on_square, open_copy, square }
import ./testing/player { name_shown, score_shown, verdict_shown, walk }
import ./testing/samples

with test_tabs

fn search_says(tab: BrowserTab) -> Text {
  tab.click("Find a way home")
  finding_shown(tab)
}

fn can_share(tab: BrowserTab) -> Bool { tab.is_enabled("Share") }

fn shared_address(tab: BrowserTab) -> Text {
  tab.click("Share")
  address = tab.attribute("Open", "href") else panic("it's a link")
  tab.click("Close")
  "/{address}"
}

fn at_a_friends(address: Str) -> BrowserTab { open_tab(address, browser: "friend") }

// Each of these is a brush, a column and a row.
const yard: List<(Text, Int, Int)> = [
  ("Green Zangbeto", 2, 2),
  ("Sign", 4, 3),
  ("Way out", 5, 3),
  ("Tailor's doorstep", 4, 4),
  ("Tailor's shop", 5, 4),
  ("Elders' mat", 4, 5),
  ("Thief in white", 2, 3),
]

fn tab_to(tab: BrowserTab, target: Str) {
  for _ in 0..40 {
    if tab.is_focused(target) { return }
    tab.press("tab")
  }

  panic("Tab never reaches {target}")
}

fn press_by_keys(tab: BrowserTab, target: Str) {
  tab_to(tab, target)
  tab.press("enter")
}

test "a street is painted, won and shared by keys alone" {
  set_time_limit(300s)
  tab = open_tab("/")
  for button in ["Paint a street", "Blank yard"] { press_by_keys(tab, button) }
  tab_to(tab, "Name")
  painter.rename(tab, "Ma's Yard 2")
  tab_to(tab, css("[aria-selected=true] button"))
  for (brush, column, row) in yard {
    tab.press("shift+tab")
    for _ in 0..21 {
      if not tab.is_checked(role(:radio, brush)) { tab.press("right") }
    }

    tab.press("tab")
    for key in ["left", "up"] {
      for _ in 0..4 { tab.press(key) }
    }

    for _ in 1..column { tab.press("right") }
    for _ in 1..row { tab.press("down") }
    tab.press("enter")
  }

  press_by_keys(tab, role(:button, "Carry the wax cloth"))
  expect tab.count(css(".fault")) == 0 and not can_share(tab)
  press_by_keys(tab, "Find a way home")
  expect finding_shown(tab) == "There's a way home, and it's par 7."
  for button in ["Share", "Open"] { press_by_keys(tab, button) }
  expect_mas_yard(tab)
}

fn expect_mas_yard(tab: BrowserTab) {
  sent = parcel.unpack(tab.address().cut('=').1 else "") else panic("it can't be opened")
  expect sent.plan == samples.mas_yard().plan and name_shown(tab) == "Ma's Yard 2"
  expect score_shown(tab) == "0 steps · par 7"
}

test "and by touch, on a phone, with no scrolling sideways" {
  set_time_limit(300s)
  tab = test_tabs.open_blank_tab()
  tab.add_touch_screen()
  tab.resize(390, 800)
  tab.visit("/")
  for button in ["Paint a street", "Blank yard"] { tab.tap(button) }
  tab.type("Name", "Ma's Yard 2")
  for (brush, column, row) in yard {
    for target in [brush, square(column, row)] { tab.tap(target) }
    expect not tab.overflows_horizontally(css("html"))
  }

  for button in ["Carry the wax cloth", "Find a way home", "Share", "Copy"] {
    // The test scrolls each button to the same spot, where a quick tap would be a double press.
    wait(1s)
    tab.tap(button)
    expect not tab.overflows_horizontally(css("html"))
  }

  expect not tab.overflows_horizontally(css(".contents")) and tab.is_visible("Copied.")
  whole = tab.value("Address")
  expect whole.starts_with("http") and tab.copied() == whole
  tab.tap("Open")
  expect whole.ends_with(tab.address())
  expect_mas_yard(tab)
}

test "a change takes the win away, undo brings it back, and what was shared stays as it was" {
  tab = open_tab("/?street=1")
  walk(tab, ">>")
  for button in ["Paint a street", "Copy One Good Turn"] { tab.click(button) }
  expect on_square(tab, 3, 2) == "Crimson Zangbeto, clockwise, on road"
  expect search_says(tab) == "There's a way home, and it's par 5."
  tab.click(square(6, 3))
  tab.click("Point up")
  expect not can_share(tab)
  tab.click("Undo")
  expect can_share(tab)
  tab.click("Redo")
  expect search_says(tab) == "There's a way home, and it's par 8."
  address = shared_address(tab)
  tab.click("Remove")
  expect search_says(tab) == "This street can't be won." and not can_share(tab)

  tab.visit(address)
  expect tab.attribute(css(".swivel"), "transform") == "rotate(-90)"
  expect score_shown(tab) == "0 steps · par 8"
  tab.visit("/?street=1")
  expect score_shown(tab) == "2 steps · par 5"
}

test "a win outlasts resizing that's undone, renaming, a reload, and 1,001 turns that are undone" {
  set_time_limit(300s)
  tab = open_copy(1)
  _ = search_says(tab)
  tab.type("Width", "6")
  expect tab.texts(css(".fault"))
    == ["Road or a doorstep is on the edge.", "The barber's shop is missing."]
  for button in ["Find a way home", "Try it", "Share"] { expect tab.is_disabled(button) }
  tab.type("Width", "7")
  for row in 1..=5 { expect on_square(tab, 7, row) == "House" }
  for _ in 0..2 { tab.click("Undo") }
  expect (on_square(tab, 7, 3), on_square(tab, 7, 4)) == ("Way out", "Barber's shop")
  expect can_share(tab)

  painter.rename(tab, "Another Turn")
  tab.reload()
  expect can_share(tab) and tab.value("Name") == "Another Turn"
  tab.click(square(6, 3))
  for _ in 0..1001 { tab.press("t") }
  for _ in 0..1000 { tab.press("z") }
  expect not can_share(tab)
  tab.press("z")
  expect can_share(tab)
}

test "a street that was only played is shared at the fewest steps, and listed once" {
  tab = open_copy(2)
  tab.click("Try it")
  player.walk_home(tab, "^>^v^<v")
  expect verdict_shown(tab).contains("That wins in 7 steps.")
  tab.click("Back to the workshop")
  address = shared_address(tab)
  expect score_shown(at_a_friends(address)) == "0 steps · par 6"
  _ = search_says(tab)
  expect shared_address(tab) == address

  tab.click("Streets")
  expect tab.is_visible("Street 2, not yet solved") and tab.count(css(".begun")) == 0
  expect tab.texts(css(".street-name")) == ["Twice Round"]
  tab.click("Twice Round, not yet solved")
  expect tab.address() == address
}

test "a street that the search gives up on is shared at the painter's par" {
  set_time_limit(300s)
  tab = open_copy(34)
  for (brush, column, row) in [
    ("Select", 3, 2), ("Thief in white", 3, 3), ("Thief in blue", 7, 3),
  ] {
    painter.paint(tab, brush, column, row)
    tab.click("Point down")
  }

  expect search_says(tab) == "No way home was found." and not can_share(tab)
  tab.click("Try it")
  player.walk_home(tab, samples.win_in_25)
  tab.click("Back to the workshop")
  expect search_says(tab) == "No way home was found."
  address = shared_address(tab)
  expect address == samples.address_of(samples.long_way_round())
  expect score_shown(at_a_friends(address)) == "0 steps · painter's par 25"
}

test "pressing things at random in the workshop breaks nothing" {
  set_time_limit(300s)
  tab = open_copy(21)
  tab.run_random_steps(60)
  expect tab.count(css(".board, .canvas")) == 1
}

type Pastime = paint_key(u8) | play_key(u8) | search | solve_trial | solve_shared | remove | reload
type Pastimes = List<Pastime> where it.size <= 6

fn is_numbered(key: Str) -> Bool { key != "draft" and not key.contains("painted") }

test "no mix of painting and painted streets changes what's saved of the numbered ones" (
  pastimes: Pastimes,
) {
  set_time_limit(300s)
  tab = open_tab("/?street=1")
  walk(tab, ">>><>")
  tab.press("z")
  before = player.all_saved(tab)
  for button in ["Paint a street", "Copy One Good Turn"] { tab.click(button) }

  // After this the copy can't be undone, so the draft stays sound.
  tab.reload()
  for pastime in pastimes {
    pass_time(tab, pastime)
    if not tab.is_visible("Share") { tab.click("Paint a street") }
    expect player.all_saved(tab).filter(((key, _)) => is_numbered(key)) == before
  }

  tab.visit("/?street=1")
  expect score_shown(tab) == "4 steps · par 5" and tab.is_enabled("Redo")
}

fn pass_time(tab: BrowserTab, pastime: Pastime) {
  keys = ["right", "left", "z", "y", "r", "h", "t"]
  match pastime {
    :paint_key(pick) => tab.press_in(square(6, 3), keys[Int(pick) % keys.size])
    :search => _ = search_says(tab)
    :reload => tab.reload()
    :play_key(pick) => {
      tab.click("Try it")
      for key in ["right", keys[Int(pick) % keys.size]] { tab.press(key) }
    }
    :solve_trial => {
      tab.click("Try it")
      walk(tab, ">>><>")
    }
    :solve_shared | :remove => {
      _ = search_says(tab)
      if not can_share(tab) { return }
      for button in ["Share", "Open"] { tab.click(button) }
      walk(tab, ">>><>")
      if pastime != :remove { return }
      tab.click("Streets")
      for button in [css("li:has([aria-current]) button"), "Remove", "Close"] { tab.click(button) }
    }
  }
}
