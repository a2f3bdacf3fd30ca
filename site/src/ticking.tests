// Page tests of ticking jobs off.
import test_tabs { css, wait }
import ./driving { Held, open_tablet, prompt, store_pieces, tap_middle_of, tick }
import ./samples { full_plan }
import ./snapshots { plan_and_water }

with test_tabs

test "a tick is saved, and changes no water or time" {
  set_time_limit(120s)
  tab = open_tablet(each(Held.wide, :tall))
  store_pieces(tab, full_plan)
  before = plan_and_water(tab)
  tab.click("Job list")
  wait(1s)
  tab.hover("Dug: Trap 3")
  box = tab.bounding_box("Dug: Trap 3")
  expect box.width >= 64.0 and box.height >= 64.0
  tap_middle_of(tab, box)
  for _ in 0..2 {
    expect tab.is_checked("Dug: Trap 3") and tab.count(css("[aria-checked=true]")) == 1
    jobs = driving.listed(tab)
    expect jobs[..2] == ["Trap 1, 35 min, 73.7 m³", "Berm 1, 44 min, 63.4 m³"]
    expect jobs[2..6].map(job => job.first_bytes(6)) == ["Trap 2", "Trap 4", "Berm 3", "Berm 4"]
    expect jobs[6..] == ["Berm 2, 2 h 51 min, 11.1 m³", "Trap 3"]
    tab.click("Close")
    expect plan_and_water(tab) == before and driving.leaving(tab) == "11.1 m³"
    expect tab.texts(css("#digger")) == ["Digger 34 min left"]
    tab.reload()
    tab.click("Job list")
  }
}

test "each tick and untick is one step for Undo" {
  set_time_limit(120s)
  tab = open_tablet(:wide)
  store_pieces(tab, full_plan)
  tick(tab, "Berm 2")
  tab.click("Job list")
  tab.press_in("Dug: Trap 3", "enter")
  tab.press("enter")
  tab.click("Close")
  for (said, still_dug) in [
    ("Trap 3 is ticked as dug again", 2),
    ("Trap 3’s tick is taken back", 1),
    ("Berm 2’s tick is taken back", 0),
  ] {
    tab.press("ctrl+z")
    expect prompt(tab) == "Undone: {said}." and tab.count(css(".tag .dug")) == still_dug
  }

  expect tab.is_disabled("Undo")
}

test "a dug piece has a tick on its tag, and a planned one has a broken edge" {
  tab = open_tablet(:wide)
  store_pieces(tab, full_plan, dug: [full_plan[2], full_plan[4]])
  expect tab.texts(css(".tag:has(.dug)")) == ["T3 65%", "B1"]
  expect tab.count(css("#works .planned")) == 6
  expect driving.strokes(tab, ".piece-berm:not(.planned) .body") == [full_plan[4].line()]
}
