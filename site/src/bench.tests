import test_tabs { BrowserTab, css, open_tab, wait }
import ./testing/painter { on_square, open_copy, open_workshop, rename }
import ./testing/player { name_shown }
import ./testing/samples

with test_tabs

fn faults(tab: BrowserTab) -> List<Text> { tab.texts(css(".fault")) }

test "a copy is of the street's start, even after a reload, and replacing a draft can be undone" {
  tab = open_tab("/?street=1")
  player.walk(tab, ">>")
  tab.click("Paint a street")
  expect faults(tab).size == 4
  painter.paint(tab, "Tree", 3, 2)
  tab.reload()
  tab.click("Copy One Good Turn")
  expect on_square(tab, 3, 2) == "Crimson Zangbeto, clockwise, on road"
  expect tab.value("Name") == "One Good Turn" and faults(tab) == []

  tab.click("Blank yard")
  expect (tab.value("Name"), tab.value("Width"), tab.value("Height")) == ("My Street", "7", "5")
  expect (on_square(tab, 6, 3), on_square(tab, 7, 3)) == ("Road", "House")
  for _ in 0..2 { tab.click("Undo") }
  expect on_square(tab, 3, 2) == "Tree" and tab.value("Width") == "5" and tab.is_disabled("Undo")
}

test "a painted street can be copied too" {
  tab = open_tab(samples.address_of(samples.mas_yard()))
  tab.click("Paint a street")
  tab.click("Copy Ma's Yard 2")
  expect on_square(tab, 2, 3) == "Thief in white, heading right with the wax cloth, on road"
  tab.click("Back to the street")
  expect tab.address() == samples.address_of(samples.mas_yard())
}

test "the chosen square moves in when it's cut off" {
  tab = open_copy(34)
  painter.paint(tab, "Select", 9, 7)
  for side in ["Width", "Height"] { tab.type(side, "5") }
  expect tab.texts(css(".chosen")) == ["Column 5, row 5: Road"]
  tab.click("Remove")
  expect on_square(tab, 5, 5) == "House"
}

test "a bad name is refused, with the reason" {
  (typed, reason) = each(
    ("", "A name can't be empty."),
    ("   ", "A name can't be all spaces."),
    ("abcdefghijklmnopqrstuvwxy", "A name can have at most 24 characters."),
    ("<b>", "A name can have only plain letters, digits, spaces and apostrophes."),
  )

  tab = open_workshop(1)
  rename(tab, typed)
  expect tab.texts(css(".objection")) == [reason] and name_shown(tab) == "My Street"
  expect tab.is_disabled("Undo")
  rename(tab, "Ma’s Lazy Yard")
  expect tab.count(css(".objection")) == 0 and name_shown(tab) == "Ma's Lazy Yard"
  tab.click("Undo")
  expect tab.value("Name") == "My Street" and tab.is_disabled("Undo")
}

test "a name is taken once the typing pauses, and stays undone once it's undone" {
  tab = open_workshop(1)
  tab.type("Name", "Quiet Lane")
  wait(2s)
  expect name_shown(open_workshop(1)) == "Quiet Lane"
  tab.click("Undo")
  wait(2s)
  expect name_shown(tab) == "My Street" and tab.is_enabled("Redo")
}

test "the largest draft, with the widest name, fits a phone" {
  set_time_limit(120s)
  tab = open_copy(36)
  tab.resize(each(320, 390), 800)
  tab.type("Height", "9")
  rename(tab, "W".repeat(24))
  painter.paint(tab, "Select", 2, each(2, 4))
  (sign, name) = (tab.bounding_box(css(".heading")), tab.bounding_box(css("h2 .brush")))
  expect sign.x < name.x and name.x + name.width < sign.x + sign.width - 9.0
  expect not tab.overflows_horizontally(css("html"))
}

test "a removal that's undone brings the win back, and a name that's refused isn't shared" {
  tab = open_copy(1)
  for target in ["Find a way home", painter.square(3, 2)] { tab.click(target) }
  tab.press("backspace")
  expect tab.texts(css(".chosen")) == ["Column 3, row 2: Road"]
  expect faults(tab) == ["There's no Zangbeto."]
  tab.press("ctrl+z")
  expect painter.standing_shown(tab) == "This street has been won in 5 steps, and can be shared."
  tab.type("Name", "Rue du Marché")
  for button in ["Share", "Open"] { tab.click(button) }
  expect name_shown(tab) == "One Good Turn" and player.steps_shown(tab) == 0
}
