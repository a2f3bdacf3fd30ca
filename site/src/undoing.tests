// Page tests of how much Undo takes back, and what it says.
import test_tabs { css, wait }
import ./driving { dig, drag, open_tablet, open_with, prompt, tags, touch }
import ./samples { four_traps }
import ./snapshots { plan_and_water }

with test_tabs

test "the strip says what each Undo took back" {
  set_time_limit(120s)
  tab = open_tablet(:wide)
  tab.click("Berm")
  drag(tab, 11, 41, 21, 41)
  dig(tab, four_traps[..2])
  for button in ["Job list", "Remove Trap 1", "Clear the site", "Clear", "Close"] {
    tab.click(button)
  }

  for said in [
    "the 2 cleared pieces are back",
    "Trap 1 is back",
    "Trap 2 is taken out",
    "Trap 1 is taken out",
    "Berm 1 is taken out",
  ] {
    tab.press("ctrl+z")
    expect prompt(tab) == "Undone: {said}."
  }
}

test "Undo takes back a peg and then each change, and a refusal isn't one" {
  tab = open_with("Berm")
  bare = plan_and_water(tab)
  expect tab.is_disabled("Undo")
  drag(tab, 15, 59, 41, 65)
  drag(tab, 41, 41, 71, 41)
  touch(tab, 21, 21)
  tab.click("Undo")
  expect tab.count(css("#peg")) == 0 and tags(tab) == ["B1"]
  wait(500ms)
  tab.click("Undo")
  expect plan_and_water(tab) == bare and tab.is_disabled("Undo")
}
