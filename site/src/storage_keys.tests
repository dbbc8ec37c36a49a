import test_tabs
import ./parcel
import ./testing/painter
import ./testing/player { all_saved, walk }
import ./testing/samples

test "everything is saved under the key, and in the form, that it always has been" with test_tabs {
  code = parcel.pack(samples.won("One Good Turn", samples.plan_of(1), ">>><>"))
  tab = painter.open_saved_draft(code)
  tab.visit("/?street=1")
  walk(tab, ">>><>")
  tab.visit("/?painted={code}")
  walk(tab, ">>><>")
  for button in ["Sound", "Paint a street"] { tab.click(button) }
  painter.rename(tab, "Another")
  tab.click("Undo")
  expect all_saved(tab).sorted_by(((key, _)) => key[..]) == [
    ("draft", "\"{code}\""),
    ("last-painted", "\"{code}\""),
    ("last-street", "1"),
    ("painted-steps/{code}", `{"moves":[1,1,1,3,1],"steps":5,"checksum":871142347}`),
    ("painted/{code}", `{"name":"One Good Turn","rank":1,"best":{"steps":5,"par":5}}`),
    ("progress", `{"best":[[1,{"steps":5,"par":5}]],"last_solved":1}`),
    ("sound", "true"),
    ("street/1", `{"moves":[1,1,1,3,1],"steps":5,"checksum":1606717989}`),
  ]
}
