// Page tests that work which couldn't be saved never looks saved.
import json
import random
import test_tabs { css, open_tab, wait }
import ./driving {
  Held, dig, drag, leaving, open_tablet, open_with, pick, prompt, store_berms, store_pieces, tags,
  touch, touch_center_of,
}
import ./runoff { Storm }
import ./samples { ditch, four_traps, layout_of, trap }
import ./snapshots { what_a_reload_keeps }

with test_tabs

const warning = "Not saved on this device"

test "he's warned for as long as storage is full, and can keep working" {
  set_time_limit(120s)
  tab = open_tablet(each(Held.wide, :tall))
  dig(tab, four_traps[..1])
  tab.set_storage_full(true)
  for i in 1..3 {
    dig(tab, [four_traps[i]])
    expect tab.is_visible(warning) and not tab.is_visible("Dismiss")
    for tool in ["Raindrop", "Ditch", "Trap", "Remove", "Berm"] { tab.tap(tool) }
    touch(tab, 21, 41)
    tab.tap("Undo")
    expect tab.count(css("#peg")) == 0 and tab.is_visible(warning)
    wait(500ms)
  }

  tab.click("Trap")
  touch(tab, 49, 45)
  expect prompt(tab).starts_with("That would block the haul road.") and tab.is_visible(warning)
  tab.set_storage_full(false)
  dig(tab, four_traps[3..])
  expect not tab.is_visible(warning)
  tab.reload()
  expect tags(tab).size == 4 and leaving(tab) == "28.8 m³"
}

test "saving the storm doesn't pass for saving the layout" {
  set_time_limit(120s)
  tab = open_tablet(each(Held.wide, :tall))
  tab.set_storage_full(true)
  dig(tab, four_traps[..1])
  tab.set_storage_full(false)
  tab.click("Deluge 60 mm")
  expect tab.is_visible(warning)
}

test "as storage comes and goes, he's warned exactly when a reload would lose something" {
  set_time_limit(240s)
  var dice = random.new(each(1, 2, 3))
  (tab, reloaded) = (open_tablet(:wide), open_tab("/"))
  dig(tab, four_traps[..2])
  tab.click("Steady 20 mm")
  for _ in 0..20 {
    tab.set_storage_full(dice.below(2) == 0)
    (piece, storm) = (four_traps[dice.below(4)], Storm.all[dice.below(4)])
    match dice.below(4) {
      0 => tab.click("{storm.label} {storm.rain} mm")
      1 => tab.press("ctrl+z")
      2 => dig(tab, [piece])
      else => {
        pick(tab, "Remove")
        touch_center_of(tab, piece)
      }
    }

    reloaded.reload()
    expect tab.is_visible(warning) == (what_a_reload_keeps(reloaded) != what_a_reload_keeps(tab))
  }
}

test "another tab's save doesn't pass for this one's" {
  set_time_limit(120s)
  tab = open_tablet(:wide)
  dig(tab, four_traps[..1])
  tab.set_storage_full(true)
  dig(tab, four_traps[1..2])
  tab.store(:unsent, "layout", json.encode(layout_of([trap(95, 11)])), is_heard: each(true, false))
  reloaded = open_tab("/")
  for _ in 0..2 {
    expect tab.is_visible(warning) == (what_a_reload_keeps(reloaded) != what_a_reload_keeps(tab))
    tab.press("ctrl+z")
  }
}

test "the warning moves nothing and hides nothing" {
  set_time_limit(120s)
  (width, height) = each((1024, 700), (768, 1024), (390, 800))
  tab = open_tab("/")
  tab.resize(width, height)
  others = css("#headline, #map, button, aside")
  before = tab.bounding_boxes(others)
  tab.set_storage_full(true)
  dig(tab, four_traps[..1])
  expect tab.bounding_boxes(others) == before
  box = tab.bounding_box(css(".unsaved"))
  expect not (before + [tab.bounding_box(css("#prompt"))]).any(other => other.overlaps(box))
}

test "a sheet that covers the page carries the warning, however far down he is" {
  set_time_limit(120s)
  tab = open_tab("/")
  tab.resize(390, 800)
  store_berms(tab, 20)
  tab.set_storage_full(true)
  for button in ["Job list", "Remove Berm 20"] { tab.click(button) }
  box = tab.bounding_box(css("dialog .unsaved"))
  expect box.y >= 0.0 and not box.overlaps(tab.bounding_box("Close"))
  for button in ["Close", "Help"] { tab.click(button) }
  expect tab.texts(css("dialog .unsaved")) == [warning]
}

test "pieces can still be placed and undone when the browser can't save them" {
  tab = open_with("Trap")
  tab.set_storage_full(true)
  touch(tab, 81, 21)
  touch(tab, 21, 21)
  expect prompt(tab) == "Trap 2 added: 6 × 6 m, 35 min."
  tab.click("Undo")
  expect tags(tab).size == 1
}

test "with storage full, a move shows, and so does the warning" {
  tab = open_tablet(:wide)
  dig(tab, four_traps[..1])
  tab.set_storage_full(true)
  drag(tab, 93, 61, 75, 45)
  expect leaving(tab) == "115.8 m³" and tab.is_visible("Not saved on this device")
}

test "with storage full, a tick shows, and so does the warning" {
  set_time_limit(120s)
  tab = open_tablet(each(Held.wide, :tall))
  store_pieces(tab, [ditch(93, 61, 99, 67), trap(93, 61)])
  tab.set_storage_full(true)
  for button in ["Job list", "Dug: Trap 1"] { tab.click(button) }
  expect tab.is_checked("Dug: Trap 1")
  expect tab.texts(css("dialog .unsaved")) == ["Not saved on this device"]
}
