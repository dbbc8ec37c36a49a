import test_tabs { css, open_tab }
import ./helpers
import ./town

with test_tabs

test "with two thieves, the list says who carries each thing, until it's home" {
  tab = open_tab("/?street=33")
  expect tab.texts(css(".errand")) == [
    "The photographer's camera carried by the thief in white stolen",
    "The tailor's wax cloth carried by the one in blue stolen",
    "The barber's clippers carried by the one in blue stolen",
  ]

  helpers.press_moves(tab, town.visit(33).1.solution[..3])
  expect tab.texts(css(".errand")) == [
    "The photographer's camera carried by the thief in white stolen",
    "The tailor's wax cloth home",
    "The barber's clippers carried by the one in blue stolen",
  ]
}

test "with one thief, the list names nobody" {
  expect open_tab("/?street=6").texts(css(".errand")) == [
    "The barber's clippers stolen",
    "The tailor's wax cloth stolen",
    "The phone repairer's phone stolen",
  ]
}
