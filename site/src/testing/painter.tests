// What a painter does in the workshop, and sees there.
import test_tabs { BrowserTab, css, open_blank_tab, open_tab, role }
import ../town
import ./player { text_of }

pub fn square(column: Int, row: Int) -> Text { css("#square-{column}-{row}") }

// What a screen reader is told is on a square of the draft.
pub fn on_square(tab: BrowserTab, column: Int, row: Int) -> Text {
  tab.name_of(square(column, row)).strip_prefix("Column {column}, row {row}: ")
    else panic("the square is misnamed")
}

pub fn paint(tab: BrowserTab, brush: Str, column: Int, row: Int) {
  tab.click(role(:radio, brush))
  tab.click(square(column, row))
}

pub fn open_workshop(number: Int) -> BrowserTab {
  tab = open_tab("/?street={number}")
  tab.click("Paint a street")
  tab
}

// Opens the workshop in a browser that has saved this parcel as its draft.
pub fn open_saved_draft(code: Str) -> BrowserTab {
  tab = open_blank_tab()
  tab.store(:local, "draft", "\"{code}\"")
  tab.visit("/?street=1&workshop=paint")
  tab
}

// Opens the workshop on a copy of a designed street.
pub fn open_copy(number: Int) -> BrowserTab {
  tab = open_workshop(number)
  tab.click("Copy {town.designs[number - 1].name}")
  tab
}

pub fn rename(tab: BrowserTab, name: Str) {
  tab.type("Name", name)
  tab.press("enter")
}

// Whether the draft is sound, and has been won.
pub fn standing_shown(tab: BrowserTab) -> Text { text_of(tab, ".standing") }

pub fn finding_shown(tab: BrowserTab) -> Text { text_of(tab, ".finding") }

// Shares a copy of a designed street, and leaves the dialog with its address open.
pub fn share_copy(number: Int) -> BrowserTab {
  tab = open_copy(number)
  for button in ["Find a way home", "Share"] { tab.click(button) }
  tab
}
