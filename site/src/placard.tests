import random
import test_tabs { BrowserTab, becomes_true, css, open_tab, wait }
import ./point { center }
import ./testing/painter
import ./testing/player { crier_says }
import ./town

with test_tabs

test "with two thieves, the list says who carries each thing, until it's home" {
  tab = open_tab("/?street=33")
  expect tab.texts(css(".errand")) == [
    "The photographer's camera carried by the thief in white stolen",
    "The tailor's wax cloth carried by the one in blue stolen",
    "The barber's clippers carried by the one in blue stolen",
  ]

  player.press_moves(tab, town.visit(33).1.solution[..3])
  wait(2s)
  expect tab.texts(css(".errand")) == [
    "The photographer's camera carried by the thief in white stolen",
    "The tailor's wax cloth home",
    "The barber's clippers carried by the one in blue stolen",
  ]
}

test "with one thief, the list names nobody" {
  expect open_tab("/?street=6").texts(css(".errand")) == [
    "The barber's clippers stolen",
    "The tailor's wax cloth stolen",
    "The phone repairer's phone stolen",
  ]
}

fn is_cheered(tab: BrowserTab) -> Bool {
  signs = ["All home!", "Everything is home.", "Not one step wasted.", "Next street"]
  shown = signs.count(words => tab.screen().contains(words))
  expect shown == 0 or shown == signs.size
  shown > 0
}

test "the cheer waits until the thief is drawn home, though the win is saved at the press" {
  tab = open_tab("/?street=9")
  tab.set_frame_rate(10)
  player.walk(tab, "><")
  tab.press("f")
  wait(1s)
  expect not is_cheered(tab)
    and tab.count(css(".errand")) == 3
    and tab.count(css(".errand.done")) < 3
  expect becomes_true(7s, () => is_cheered(tab)) and player.steps_shown(tab) == 12
  expect tab.is_focused("Next street")

  for _ in 0..10 { tab.press("z") }
  expect not is_cheered(tab) and player.steps_shown(tab) == 2
  tab.store(:local, "progress", none)
  tab.press("f")
  tab.reload()
  expect is_cheered(tab) and player.steps_shown(tab) == 12
  tab.click("Streets")
  expect tab.texts(css(".entry:has(.star) .numeral")) == ["9"]
}

// `has_gone_back` is for while an undo may still be rewinding, since that takes effect at once.
fn expect_words_to_match_the_drawing(tab: BrowserTab, number: Int, has_gone_back: Bool) {
  level = town.visit(number).1
  elders = center(level.street.find(:elders) else panic("a street has elders"))
  var are_drawn_home = true
  for i in 0..level.start.thieves.size {
    // Two who share the mat stand a little to each side.
    if player.drawn_at(tab, ".thief-{i}").distance(elders) > 20.0 { are_drawn_home = false }
  }

  is_announced = crier_says(tab).contains("Everything is home.")
  expect tab.count(css(".applause")) == Int(is_announced)
    and tab.count(css(".errands")) == Int(not is_announced)
  if is_announced {
    expect are_drawn_home or tab.count(css(".dancing")) == 1
    return
  }

  for shop in level.start.thieves.flat_map(thief => thief.sack) {
    is_listed = tab.count(css(".errand.done.shop-{shop.name}")) == 1
    is_dropped = tab.count(css(".door.returned.shop-{shop.name}")) == 1
    expect is_listed == is_dropped or (has_gone_back and is_dropped)
  }
}

test "in no frame do the words get ahead of the drawing, by hand or in a run, in a street or a trial" {
  set_time_limit(120s)
  (number, route, is_trial) =
    each((9, "><", false), (32, "1<< 2^> 1v^", false), (1, ">>><", false), (4, ">>^", true))
  tab = if is_trial { painter.open_copy(number) } else { open_tab("/?street={number}") }
  if is_trial { tab.click("Try it") }
  tab.set_frame_rate(10)
  player.walk(tab, route)
  var rng = random.new(number), has_gone_back = false
  tab.press(if number == 1 { "left" } else { "f" })
  for frame in 0..110 {
    expect_words_to_match_the_drawing(tab, number, has_gone_back)
    if frame == 55 { expect tab.count(css(".applause")) == 1 }
    if frame > 55 and rng.chance(0.4) {
      key = ["z", "z", "y", "y", "f", "f", "r"][rng.below(7)]
      has_gone_back = has_gone_back or key is "z" | "r"
      tab.press(key)
    } else {
      wait(100ms)
    }
  }
}
