// Page tests that the map never seems to break the haul road's rule.
import test_tabs { css }
import ./driving { Held, dig, open_tablet, prompt, strokes, tags }
import ./geometry { Point }

with test_tabs

test "the nearest traps that are allowed leave the drawn road whole" {
  set_time_limit(120s)
  tab = open_tablet(each(Held.wide, :tall))
  for place in [Point(49, 45), Point(57, 39)] {
    dig(tab, [place])
    expect prompt(tab) == "That would block the haul road. Nothing was changed."
  }

  dig(tab, [Point(47, 45), Point(59, 39)])
  expect tags(tab).size == 2
  width = (tab.attribute(css(".road"), "stroke-width") else "").to_float()
    else panic("the road has a width")
  for corner in [Point(50, 42), Point(56, 42)] {
    expect corner.offset_from(strokes(tab, ".road")[0]).away >= width / 2.0
  }
}
