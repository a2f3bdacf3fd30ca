// Page tests that the site is cleared only when he means it.
import test_tabs { css, wait }
import ./driving { Held, dig, four_traps, leaving, open_tablet, readings, tags, tap_middle_of }

with test_tabs

test "clearing the site asks first, and can still be undone" {
  set_time_limit(120s)
  tab = open_tablet(each(Held.wide, :tall))
  dig(tab, four_traps)
  (before, saved) = (readings(tab), tab.stored(:unsent, "layout"))
  tab.click("Job list")
  button = tab.bounding_box("Clear the site")
  tap_middle_of(tab, button)
  wait(150ms)
  tap_middle_of(tab, button)
  expect tab.stored(:unsent, "layout") == saved
  expect tab.texts(css("dialog.confirm")) == ["Clear 4 pieces? Keep them Clear"]
  tab.click("Keep them")
  expect tab.stored(:unsent, "layout") == saved and tab.count(css("dialog.confirm")) == 0
  for label in ["Clear the site", "Clear", "Close"] { tab.click(label) }
  expect tags(tab).is_empty() and leaving(tab) == "131.3 m³"
  tab.click("Undo")
  expect readings(tab) == before

  // "Keep them" added no step.
  tab.press("ctrl+z")
  expect tags(tab).size == 3
}
