// Page tests that work which couldn't be saved never looks saved.
import random
import test_tabs { BrowserTab, css, open_tab, wait }
import ./driving { Held, dig, four_traps, leaving, open_tablet, prompt, tags, touch }
import ./runoff { Storm }

with test_tabs

const warning = "Not saved on this device"

test "he's warned for as long as storage is full, and can keep working" {
  set_time_limit(120s)
  tab = open_tablet(each(Held.wide, :tall))
  dig(tab, four_traps[..1])
  tab.set_storage_full(true)
  for i in 1..3 {
    dig(tab, [four_traps[i]])
    expect tab.is_visible(warning) and not tab.is_visible("Dismiss")
    for tool in ["Raindrop", "Ditch", "Trap", "Remove", "Berm"] { tab.tap(tool) }
    touch(tab, 21, 41)
    tab.tap("Undo")
    expect tab.count(css("#peg")) == 0 and tab.is_visible(warning)
    wait(500ms)
  }

  tab.click("Trap")
  touch(tab, 49, 45)
  expect prompt(tab).starts_with("That would block the haul road.") and tab.is_visible(warning)
  tab.set_storage_full(false)
  dig(tab, four_traps[3..])
  expect not tab.is_visible(warning)
  tab.reload()
  expect tags(tab).size == 4 and leaving(tab) == "28.8 m³"
}

test "saving the storm doesn't pass for saving the layout" {
  set_time_limit(120s)
  tab = open_tablet(each(Held.wide, :tall))
  tab.set_storage_full(true)
  dig(tab, four_traps[..1])
  tab.set_storage_full(false)
  tab.click("Deluge 60 mm")
  expect tab.is_visible(warning)
}

fn work_shown(tab: BrowserTab) -> List<Text> {
  tab.texts(css(".sign, .storms [aria-pressed=true]"))
}

test "as storage comes and goes, he's warned exactly when a reload would lose something" {
  set_time_limit(240s)
  var dice = random.new(each(1, 2, 3))
  (tab, reloaded) = (open_tablet(:wide), open_tab("/"))
  dig(tab, four_traps[..2])
  tab.click("Steady 20 mm")
  for _ in 0..20 {
    tab.set_storage_full(dice.below(2) == 0)
    (place, storm) = (four_traps[dice.below(4)], Storm.all[dice.below(4)])
    match dice.below(4) {
      0 => tab.click("{storm.label} {storm.rain} mm")
      1 => tab.press("ctrl+z")
      2 => dig(tab, [place])
      else => {
        tab.click("Remove")
        touch(tab, place.x, place.y)
      }
    }

    reloaded.reload()
    expect tab.is_visible(warning) == (work_shown(reloaded) != work_shown(tab))
  }
}
