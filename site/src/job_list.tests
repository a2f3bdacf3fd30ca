// Page tests of what the job list tells the driver.
import test_tabs { css, open_tab, wait }
import ./driving { Held, open_tablet, store_pieces }
import ./samples { ditch, full_plan }

with test_tabs

test "each job gives its pegs, and its height or depth" {
  set_time_limit(120s)
  tab = open_tablet(each(Held.wide, :tall))
  store_pieces(tab, full_plan + [ditch(77, 13, 77, 35)])
  tab.click("Job list")
  for (name, said) in [
    ("Trap 1", "Center: 7 m from the east fence, 9 m from the south. 104 cm deep"),
    ("Trap 2", "Center: 27 m from the west fence, 7 m from the south. 101 cm deep"),
    ("Berm 4", "One end: 1 m from the west fence, 9 m from the north. Other end:"),
    ("Berm 4", "Other end: 1 m from the west fence, 25 m from the south. 45 cm high."),
    ("Ditch 1", "Upper end: 23 m from the east fence, 35 m from the north. Lower end:"),
    ("Ditch 1", "Lower end: 23 m from the east fence, 13 m from the north. 40 to 113 cm deep."),
  ] {
    expect tab.texts(css("#jobs li")).any(job => job.starts_with(name) and job.contains(said))
  }

  expect tab.texts(css("#north")) == ["N"]
}

test "on a tablet, the whole site and the strip stay in view while the list is open" {
  set_time_limit(120s)
  (width, height) = each((1024, 768), (768, 1024), (960, 520), (600, 880), (1024, 1366))
  tab = open_tab("/")
  tab.resize(width, height)
  store_pieces(tab, full_plan + [ditch(77, 13, 77, 35)])
  (map, undo) = (tab.bounding_box(css("#map")), tab.bounding_box("Undo"))
  tab.click("Job list")
  wait(1s)
  list = tab.bounding_box(css("#job-list"))
  parts = tab.bounding_boxes(css(".fence, #north, #prompt, .tag"))
  expect parts.size == 3 + 9 and tab.bounding_box(css(".fence")).width > 350.0
  for part in parts {
    expect not part.overlaps(list) and part.x >= 0.0 and part.y >= 0.0
    expect part.x + part.width <= F64(width) and part.y + part.height <= F64(height)
  }

  expect not tab.bounding_box("Close").overlaps(undo)
  tab.click("Close")
  expect tab.is_focused("Job list") and tab.bounding_box(css("#map")).width == map.width
}
