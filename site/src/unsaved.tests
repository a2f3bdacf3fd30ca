// Page tests that work which couldn't be saved never looks saved.
import test_tabs { css, wait }
import ./driving { Held, dig, four_traps, leaving, open_tablet, prompt, tags, touch }

with test_tabs

const warning = "Not saved on this device"

test "he's warned for as long as storage is full, and can keep working" {
  set_time_limit(120s)
  tab = open_tablet(each(Held.wide, :tall))
  dig(tab, four_traps[..1])
  tab.set_storage_full(true)
  for i in 1..3 {
    dig(tab, [four_traps[i]])
    expect tab.is_visible(warning) and not tab.is_visible("Dismiss")
    for tool in ["Raindrop", "Ditch", "Trap", "Remove", "Berm"] { tab.tap(tool) }
    touch(tab, 21, 41)
    tab.tap("Undo")
    expect tab.count(css("#peg")) == 0 and tab.is_visible(warning)
    wait(500ms)
  }

  tab.click("Trap")
  touch(tab, 49, 45)
  expect prompt(tab).starts_with("That would block the haul road.") and tab.is_visible(warning)
  tab.set_storage_full(false)
  dig(tab, four_traps[3..])
  expect not tab.is_visible(warning)
  tab.reload()
  expect tags(tab).size == 4 and leaving(tab) == "28.8 m³"
}

test "saving the storm doesn't pass for saving the layout" {
  set_time_limit(120s)
  tab = open_tablet(each(Held.wide, :tall))
  tab.set_storage_full(true)
  dig(tab, four_traps[..1])
  tab.set_storage_full(false)
  tab.click("Deluge 60 mm")
  expect tab.is_visible(warning)
}
