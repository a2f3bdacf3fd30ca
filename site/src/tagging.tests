// Page tests that the pieces' tags don't mislead.
import test_tabs { css }
import ./driving { Held, dig, open_tablet, tags }
import ./geometry { Point }

with test_tabs

test "of two traps that share a pond, only the one with the water has a gauge" {
  set_time_limit(120s)
  tab = open_tablet(each(Held.wide, :tall))
  tab.click("Shower 10 mm")
  dig(tab, [Point(93, 61), Point(87, 55)])
  expect tags(tab) == ["T1 15%", "T2 with T1"] and tab.texts(css("#account dd"))[1] == "7.0 m³"
  tab.click("Deluge 60 mm")
  expect tags(tab) == ["T1 Spills", "T2 with T1"] and tab.texts(css(".spilling")) == ["Spills"]
  for _ in 0..2 { tab.press("ctrl+z") }
  tab.click("Shower 10 mm")
  dig(tab, [Point(87, 55), Point(93, 61)])
  expect tags(tab) == ["T1 with T2", "T2 15%"]
}
