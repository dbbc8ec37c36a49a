import test_tabs { BrowserTab, becomes_true, css, open_tab, wait }
import ./helpers
import ./town

with test_tabs

test "with two thieves, the list says who carries each thing, until it's home" {
  tab = open_tab("/?street=33")
  expect tab.texts(css(".errand")) == [
    "The photographer's camera carried by the thief in white stolen",
    "The tailor's wax cloth carried by the one in blue stolen",
    "The barber's clippers carried by the one in blue stolen",
  ]

  helpers.press_moves(tab, town.visit(33).1.solution[..3])
  expect tab.texts(css(".errand")) == [
    "The photographer's camera carried by the thief in white stolen",
    "The tailor's wax cloth home",
    "The barber's clippers carried by the one in blue stolen",
  ]
}

test "with one thief, the list names nobody" {
  expect open_tab("/?street=6").texts(css(".errand")) == [
    "The barber's clippers stolen",
    "The tailor's wax cloth stolen",
    "The phone repairer's phone stolen",
  ]
}

fn is_cheered(tab: BrowserTab) -> Bool {
  signs = ["All home!", "Everything is home.", "Not one step wasted.", "Next street"]
  shown = signs.count(words => tab.screen().contains(words))
  expect shown == 0 or shown == signs.size
  shown > 0
}

test "the cheer waits until the thief is drawn home, though the win is saved at the press" {
  tab = open_tab("/?street=9")
  tab.set_frame_rate(10)
  helpers.walk(tab, "><")
  tab.press("f")
  wait(1s)
  expect not is_cheered(tab)
    and tab.count(css(".errand")) == 3
    and tab.count(css(".errand.done")) < 3
  expect becomes_true(7s, () => is_cheered(tab)) and helpers.steps_shown(tab) == 12
  expect tab.is_focused("Next street")

  for _ in 0..10 { tab.press("z") }
  expect not is_cheered(tab) and helpers.steps_shown(tab) == 2
  tab.store(:local, "progress", none)
  tab.press("f")
  tab.reload()
  expect is_cheered(tab) and helpers.steps_shown(tab) == 12
  tab.click("Streets")
  expect tab.texts(css(".entry:has(.star) .numeral")) == ["9"]
}
