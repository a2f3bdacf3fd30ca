// Page tests of taking pieces away: by the Remove tool, by Undo and from the job list.
import test_tabs { css, open_tab, wait }
import ./driving { drag, open_with, pick, prompt, tags, touch }
import ./snapshots { plan_and_water }

with test_tabs

test "removing a piece shows just what a site that never had it shows" {
  tab = open_with("Trap")
  touch(tab, 85, 55)
  touch(tab, 95, 63)
  other = open_tab("/", browser: "another tablet")
  other.click("Trap")
  touch(other, 95, 63)
  expect plan_and_water(tab) != plan_and_water(other)
  tab.click("Remove")
  touch(tab, 82, 51)
  expect prompt(tab) == "Trap removed, which frees 35 min."
    and plan_and_water(tab) == plan_and_water(other)
}

test "Remove takes the trap and not its ditch, and nothing from bare ground" {
  tab = open_with("Ditch")
  drag(tab, 49, 67, 27, 63)
  pick(tab, "Trap")
  touch(tab, 27, 63)
  pick(tab, "Remove")
  touch(tab, 81, 21)
  expect prompt(tab) == "There’s nothing there to remove." and tags(tab).size == 2
  touch(tab, 29, 63)
  expect tags(tab) == ["D1"]
}

test "Undo takes back a peg and then each change, and a refusal isn't one" {
  tab = open_with("Berm")
  bare = plan_and_water(tab)
  expect tab.is_disabled("Undo")
  drag(tab, 15, 59, 41, 65)
  drag(tab, 41, 41, 71, 41)
  touch(tab, 21, 21)
  tab.click("Undo")
  expect tab.count(css("#peg")) == 0 and tags(tab) == ["B1"]
  wait(500ms)
  tab.click("Undo")
  expect plan_and_water(tab) == bare and tab.is_disabled("Undo")
}

test "the job list says where each piece goes and what it does, and can remove it" {
  tab = open_with("Trap")
  touch(tab, 95, 63)
  tab.click("Berm")
  drag(tab, 27, 3, 27, 9)
  tab.click("Job list")
  expect tab.texts(css("#jobs li > div, #job-total")) == [
    "Trap 1: 6 × 6 m, 35 min Center: 5 m from the east fence, 7 m from the south. "
      + "107 cm deep at its center. Holds 28.8 m³ and spills 10.6 m³. "
      + "Finished after 35 min. If work stops there, 102.5 m³ leaves the site.",
    "Berm 1: 6 m, 3 min One end: 27 m from the west fence, 3 m from the north. "
      + "Other end: 27 m from the west fence, 9 m from the north. "
      + "45 cm high. Holds no water of its own. "
      + "Finished after 38 min. If work stops there, 102.5 m³ leaves the site.",
    "That’s 38 min of the digger’s 4 h.",
  ]
  tab.click("Remove Trap 1")
  expect tab.texts(css("#jobs h3")) == ["Berm 1: 6 m, 3 min"]
}

test "clearing the site can be undone" {
  tab = open_with("Trap")
  touch(tab, 95, 63)
  before = plan_and_water(tab)
  tab.click("Job list")
  tab.click("Clear the site")
  tab.click("Clear")
  expect tab.is_visible("No jobs yet. Pick Berm, Ditch or Trap, and tap the map.")
  tab.click("Close")
  tab.click("Undo")
  expect plan_and_water(tab) == before
}
