// Page tests that the site is cleared only when he means it.
import test_tabs { css, open_tab }
import ./driving { Held, dig, leaving, open_tablet, store_berms, tags }
import ./samples { four_traps }
import ./snapshots { plan_and_water }

with test_tabs

test "clearing the site asks first, and can still be undone" {
  set_time_limit(120s)
  tab = open_tablet(each(Held.wide, :tall))
  dig(tab, four_traps)
  (before, saved) = (plan_and_water(tab), tab.stored(:unsent, "layout"))
  tab.click("Job list")
  tab.tap("Clear the site")
  expect tab.stored(:unsent, "layout") == saved
  expect tab.texts(css("dialog.confirm")) == ["Clear 4 pieces? Keep them Clear"]
  tab.click("Keep them")
  expect tab.stored(:unsent, "layout") == saved and tab.count(css("dialog.confirm")) == 0
  for label in ["Clear the site", "Clear", "Close"] { tab.click(label) }
  expect tags(tab).is_empty() and leaving(tab) == "131.3 m³"
  tab.click("Undo")
  expect plan_and_water(tab) == before

  // "Keep them" added no step.
  tab.press("ctrl+z")
  expect tags(tab).size == 3
}

test "closing the question keeps the pieces, and so does a second Enter" {
  tab = open_tab("/")
  store_berms(tab, 1)
  tab.click("Job list")
  tab.press_in("Clear the site", "enter")
  expect tab.is_visible("Clear 1 piece?")
  tab.press(each("escape", "enter"))
  expect not tab.is_visible("Clear 1 piece?") and tab.count(css("#jobs li")) == 1
}
