// Page tests that nothing blocks the haul road, or seems to on the map.
import test_tabs { BrowserTab, css, open_tab }
import ./driving { Held, dig, drag, open_tablet, open_with, prompt, strokes, tags }
import ./geometry { Point }
import ./samples { trap }
import ./snapshots { plan_and_water }
import ./terrain

with test_tabs

test "the nearest traps that are allowed leave the drawn road whole" {
  set_time_limit(120s)
  tab = open_tablet(each(Held.wide, :tall))
  for piece in [trap(49, 45), trap(57, 39)] {
    dig(tab, [piece])
    expect prompt(tab) == "That would block the haul road. Nothing was changed."
  }

  dig(tab, [trap(47, 45), trap(59, 39)])
  expect tags(tab).size == 2
  width = (tab.attribute(css(".road"), "stroke-width") else "").to_float()
    else panic("the road has a width")
  for corner in [Point(50, 42), Point(56, 42)] {
    expect corner.offset_from(strokes(tab, ".road")[0]).away >= width / 2.0
  }
}

// A piece's outline is wider than its patches, so it can show on the road unless that's cut out.
fn pieces_free_to_show(tab: BrowserTab) -> Int {
  tab.count(css("[class*=piece-]:not([mask='url(#off-the-lane)'] *)"))
}

test "the road is cut out of every kind of piece, built or previewed, unless it's refused" {
  set_time_limit(120s)
  tab = open_with(each("Berm", "Ditch", "Trap"))
  tab.finger_down(css("#map"), 31, 45)
  tab.finger_move(css("#map"), 55, 45)
  expect tab.count(css("#draft.refused")) == 1 and pieces_free_to_show(tab) == 1
  tab.finger_move(css("#map"), 47, 45)
  expect tab.count(css("#draft")) == 1 and pieces_free_to_show(tab) == 0
  tab.finger_up()
  expect tags(tab).size == 1 and pieces_free_to_show(tab) == 0
  for name in ["d", "stroke-width"] {
    expect tab.attribute(css("#off-the-lane path"), name) == tab.attribute(css(".road"), name)
  }
}

test "a piece across the haul road is refused, and nothing changes" {
  set_time_limit(120s)
  tab = open_with(each("Berm", "Ditch", "Trap"))
  drag(tab, 75, 65, 95, 55)
  (before, saved) = (plan_and_water(tab), tab.stored(:unsent, "layout"))
  tab.finger_down(css("#map"), 35, 55)
  tab.finger_move(css("#map"), 61, 55)
  expect tab.count(css("#draft.refused")) == 1 and plan_and_water(tab) == before
  tab.finger_up()
  expect prompt(tab) == "That would block the haul road. Nothing was changed."
  expect plan_and_water(tab) == before and tab.stored(:unsent, "layout") == saved
}

test "the road is drawn where it's kept clear, and as wide" {
  tab = open_tab("/")
  for (part, width) in [(".road", "5"), (".shoulders", "8")] {
    expect strokes(tab, part) == [terrain.road]
    expect tab.attribute(css(part), "stroke-width") == width
  }
}
