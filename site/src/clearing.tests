// Page tests that the site is cleared only when he means it.
import test_tabs { css, open_tab }
import ./driving {
  Held, dig, leaving, open_tablet, open_with, prompt, store_berms, store_pieces, tags, touch,
}
import ./samples { four_traps, full_plan }
import ./snapshots { plan_and_water }

with test_tabs

test "clearing the site asks first, and can still be undone" {
  set_time_limit(120s)
  tab = open_tablet(each(Held.wide, :tall))
  dig(tab, four_traps)
  (before, saved) = (plan_and_water(tab), tab.stored(:unsent, "layout"))
  tab.click("Job list")
  tab.tap("Clear the site")
  expect tab.stored(:unsent, "layout") == saved
  expect tab.texts(css("dialog.confirm")) == ["Clear 4 pieces? Keep them Clear"]
  tab.click("Keep them")
  expect tab.stored(:unsent, "layout") == saved and tab.count(css("dialog.confirm")) == 0
  for label in ["Clear the site", "Clear", "Close"] { tab.click(label) }
  expect tags(tab).is_empty() and leaving(tab) == "131.3 m³"
  tab.click("Undo")
  expect plan_and_water(tab) == before

  // "Keep them" added no step.
  tab.press("ctrl+z")
  expect tags(tab).size == 3
}

test "closing the question keeps the pieces, and so does a second Enter" {
  tab = open_tab("/")
  store_berms(tab, 1)
  tab.click("Job list")
  tab.press_in("Clear the site", "enter")
  expect tab.is_visible("Clear 1 piece?")
  tab.press(each("escape", "enter"))
  expect not tab.is_visible("Clear 1 piece?") and tab.count(css("#jobs li")) == 1
}

test "clearing the site can be undone" {
  tab = open_with("Trap")
  touch(tab, 95, 63)
  before = plan_and_water(tab)
  tab.click("Job list")
  tab.click("Clear the site")
  tab.click("Clear")
  expect tab.is_visible("No jobs yet. Pick Berm, Ditch or Trap, and tap the map.")
  tab.click("Close")
  tab.click("Undo")
  expect plan_and_water(tab) == before
}

test "Undo names the one piece that a clearing took" {
  set_time_limit(120s)
  tab = open_tablet(:wide)
  store_pieces(tab, full_plan, dug: full_plan[..7])
  for button in ["Job list", "Clear the site", "Clear", "Close"] { tab.click(button) }
  expect prompt(tab) == "Cleared 1 piece, and kept 7. Undo brings it all back."
  expect leaving(tab) == "13.5 m³"
  tab.click("Undo")
  expect prompt(tab) == "Undone: Berm 4 is back." and leaving(tab) == "11.1 m³"
}
