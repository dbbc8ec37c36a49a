import crc
import json
import test_tabs { css, open_tab, wait }
import ./bookmark { Bookmark }
import ./parcel
import ./testing/painter { standing_shown }
import ./testing/player { go_to_street, score_shown, steps_shown }
import ./testing/plays { played }
import ./testing/samples { plan_of, twice_round_by_a_run }

test "passes at the end give way to the run, however many of them were undone" {
  var play = played(4, ">>^")
  expect play.let_run()
  for steps in reverse 0..=7 {
    expect Bookmark { moves: [1, 1, 0, -1, -1, -1, -1], steps }.resume(play.layout) == play
    play.undo()
  }
}

test "passes are refused if there's no run of that length, or a step follows one" {
  (number, codes) = each(
    (31, [3, 3, 3, -1, -1, -1][..]),
    (4, [1, 1, 0, -1, -1, -1, -1, -1][..]),
    (4, [1, 1, 0, -1, -1, 2, 0][..]),
    (4, [1, 1, 0, -1, -1, 2, -1][..]),
  )

  (start, steps) = (played(number, ""), each(2, codes.size))
  old_save = Bookmark {
    moves: codes,
    steps,
    checksum: crc.crc32(0, "{number} {steps} {json.encode(codes)}"),
  }

  expect old_save.resume(start.layout) == start and not old_save.is_past_start(:numbered(number))
}

// This is what the page saved when the Zangbeto stood still for a run.
test "an old save that ends in passes gets a run, or opens at its start, and keeps its star"
    with test_tabs {
  tab = test_tabs.open_blank_tab()
  tab.store(
    :local,
    "progress",
    `{"best":[[4,{"steps":7,"par":7}],[31,{"steps":6,"par":6}]],"last_solved":31}`,
  )
  tab.store(:local, "street/4", `{"moves":[1,1,0,-1,-1,-1,-1],"steps":7,"checksum":3011144962}`)
  tab.store(:local, "street/31", `{"moves":[3,3,3,-1,-1,-1],"steps":6,"checksum":4215060935}`)
  tab.visit("/?street=4")
  expect steps_shown(tab) == 7 and tab.is_visible("Next street")
  for _ in 0..4 {
    before = player.drawn_at(tab, ".guardian")
    tab.press("z")
    wait(1s)
    expect player.drawn_at(tab, ".guardian").distance(before) == 100.0
  }

  go_to_street(tab, 31)
  expect steps_shown(tab) == 0 and tab.is_disabled("Redo")
  tab.click("Streets")
  expect tab.texts(css(".entry:has(.star) .numeral")) == ["4", "31"]
}

test "a painted street's old save is begun, and redoing its last pass wins" with test_tabs {
  tab = painter.share_copy(2)
  code = (tab.attribute("Open", "href") else "").strip_prefix("?painted=") else panic("no parcel")
  tab.click("Close")
  moves = "[0,1,3,2,-1,-1]"
  checksum = crc.crc32(0, "{code} 5 {moves}")
  tab.store(
    :local,
    "painted-steps/{code}",
    "\{\"moves\":{moves},\"steps\":5,\"checksum\":{checksum}}",
  )
  for button in ["Streets", "Twice Round, begun, not yet solved"] { tab.click(button) }
  expect steps_shown(tab) == 5
  tab.click("Redo")
  player.see_home(tab)
  expect player.verdict_shown(tab) == "Not one step wasted."
  tab.click("Streets")
  expect tab.is_visible("Twice Round, solved in 6 steps, par 6")
}

// Only passing wins the street in this old parcel.
const best_left_alone =
  "0106050f42657374204c65667420416c6f6e650101010101050101010000010500000001010101080c01010101"
    + "01040101000000000000000000020000008500060000000000000000000000000000ffffffff305039e6"

// Street 4, where half of a run was undone, and the rest taken by hand.
const finished_by_hand =
  "01070504476174650101010101010101020000080101040000000c00050100000000000101010101010101"
    + "0000000000000000000000000000000085000000000000000200000000000000000000010100ffff0200ab8e0265"

test "an old address or draft that ends in passes gets a run in their place" with test_tabs {
  tab = open_tab("/?painted={twice_round_by_a_run}")
  expect score_shown(tab) == "0 steps · par 6"
  tab.press("up")
  expect tab.stored(:local, "painted-steps/{twice_round_by_a_run}") is not none
  expect standing_shown(painter.open_saved_draft(twice_round_by_a_run))
    == "This street has been won in 7 steps, and can be shared."
}

test "with no such run, or an earlier pass, the address is refused and the draft loses only its win"
    with test_tabs {
  (code, kept) = each(
    (best_left_alone, Draft("Best Left Alone", samples.best_left_alone("::"))),
    (finished_by_hand, Draft("Gate", plan_of(4))),
  )

  expect parcel.unpack(code) == kept
  expect open_tab("/?painted={code}").is_visible("This street can't be opened.")
  tab = painter.open_saved_draft(code)
  expect tab.value("Name") == kept.name
  expect standing_shown(tab) == "This street is sound. It can be shared once it's been won."
}

test "a painted street that can no longer be opened keeps its best score" with test_tabs {
  tab = test_tabs.open_blank_tab()
  entry = `{"name":"Best Left Alone","rank":1,"best":{"steps":4,"par":4}}`
  tab.store(:local, "painted/{best_left_alone}", entry)
  tab.store(:local, "last-painted", "\"{best_left_alone}\"")
  tab.visit("/")
  tab.click("Streets")
  expect tab.address() == "/?street=1"
    and tab.is_visible("Best Left Alone, solved in 4 steps, par 4")
}
