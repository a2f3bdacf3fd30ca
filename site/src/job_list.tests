// Page tests of what the job list tells the driver.
import test_tabs { BrowserTab, css, open_tab, wait }
import ./driving {
  Held, drag, leaving, listed, open_tablet, open_with, prompt, store_pieces, touch,
}
import ./samples { berm, ditch, full_plan, trap }

with test_tabs

test "each job gives its pegs, and its height or depth" {
  set_time_limit(120s)
  tab = open_tablet(each(Held.wide, :tall))
  store_pieces(tab, full_plan + [ditch(77, 13, 77, 35)])
  tab.click("Job list")
  for (name, said) in [
    ("Trap 1", "Center: 7 m from the east fence, 9 m from the south. 104 cm deep"),
    ("Trap 2", "Center: 27 m from the west fence, 7 m from the south. 101 cm deep"),
    ("Berm 4", "One end: 1 m from the west fence, 9 m from the north. Other end:"),
    ("Berm 4", "Other end: 1 m from the west fence, 25 m from the south. 45 cm high."),
    ("Ditch 1", "Upper end: 23 m from the east fence, 35 m from the north. Lower end:"),
    ("Ditch 1", "Lower end: 23 m from the east fence, 13 m from the north. 40 to 113 cm deep."),
  ] {
    expect tab.texts(css("#jobs li > div")).any(job => job.starts_with(name) and job.contains(said))
  }

  expect tab.texts(css("#north")) == ["N"]
}

test "the job list says where each piece goes and what it does, and can remove it" {
  tab = open_with("Trap")
  touch(tab, 95, 63)
  tab.click("Berm")
  drag(tab, 27, 3, 27, 9)
  tab.click("Job list")
  expect tab.texts(css("#jobs li > div, #job-total")) == [
    "Trap 1: 6 × 6 m, 35 min Center: 5 m from the east fence, 7 m from the south. "
      + "107 cm deep at its center. Holds 28.8 m³ and spills 10.6 m³. "
      + "Finished after 35 min. If work stops there, 102.5 m³ leaves the site.",
    "Berm 1: 6 m, 3 min One end: 27 m from the west fence, 3 m from the north. "
      + "Other end: 27 m from the west fence, 9 m from the north. "
      + "45 cm high. Holds no water of its own. "
      + "Finished after 38 min. If work stops there, 102.5 m³ leaves the site.",
    "That’s 38 min of the digger’s 4 h.",
  ]
  tab.click("Remove Trap 1")
  expect tab.texts(css("#jobs h3")) == ["Berm 1: 6 m, 3 min"]
}

test "on a tablet, the whole site and the strip stay in view while the list is open" {
  set_time_limit(120s)
  (width, height) = each((1024, 768), (768, 1024), (960, 520), (600, 880), (1024, 1366))
  tab = open_tab("/")
  tab.resize(width, height)
  store_pieces(tab, full_plan + [ditch(77, 13, 77, 35)])
  (map, undo) = (tab.bounding_box(css("#map")), tab.bounding_box("Undo"))
  tab.click("Job list")
  wait(1s)
  list = tab.bounding_box(css("#job-list"))
  parts = tab.bounding_boxes(css(".fence, #north, #prompt, .tag"))
  expect parts.size == 3 + 9 and tab.bounding_box(css(".fence")).width > 350.0
  for part in parts {
    expect not part.overlaps(list) and part.x >= 0.0 and part.y >= 0.0
    expect part.x + part.width <= F64(width) and part.y + part.height <= F64(height)
  }

  expect not tab.bounding_box("Close").overlaps(undo)
  tab.click("Close")
  expect tab.is_focused("Job list") and tab.bounding_box(css("#map")).width == map.width
}

test "the full plan is listed by what each job cuts per minute, in the chosen storm" {
  set_time_limit(120s)
  tab = open_tablet(each(Held.wide, :tall))
  store_pieces(tab, full_plan)
  for button in ["Watch it rain", "Job list"] { tab.click(button) }
  expect listed(tab) == [
    "Trap 1, 35 min, 102.5 m³",
    "Berm 1, 44 min, 92.2 m³",
    "Trap 3, 1 h 19 min, 63.4 m³",
    "Trap 2, 1 h 54 min, 40.0 m³",
    "Trap 4, 2 h 29 min, 18.5 m³",
    "Berm 3, 2 h 51 min, 13.5 m³",
    "Berm 4, 3 h 9 min, 11.1 m³",
    "Berm 2, 3 h 26 min, 11.1 m³",
  ]
  expect tab.has_text(css("#jobs li:first-child"), "Holds 39.2 m³.")
  for button in ["Close", "Shower 10 mm", "Job list"] { tab.click(button) }
  jobs = listed(tab)
  expect jobs.map(job => job.first_bytes(6))
    == ["Berm 1", "Berm 4", "Berm 3", "Berm 2", "Trap 4", "Trap 3", "Trap 1", "Trap 2"]
  expect jobs[0] == "Berm 1, 9 min, 18.2 m³" and jobs[4] == "Trap 4, 1 h 41 min, 2.5 m³"
}

test "a ditch that drains a trap makes it worse" {
  set_time_limit(120s)
  tab = open_tablet(each(Held.wide, :tall))
  store_pieces(tab, [ditch(93, 61, 99, 67), trap(93, 61)])
  tab.click("Job list")
  expect listed(tab) == ["Trap 1, 35 min, 102.5 m³", "Ditch 1, 43 min, 108.7 m³, Makes it worse"]
}

test "over 20 jobs to dig are in the order of placing, and the list says so" {
  set_time_limit(120s)
  tab = open_tablet(each(Held.wide, :tall))
  starts = List.filled_by(20, i => (F64(15 + i / 10 * 18), F64(3 + i % 10 * 6)))
  store_pieces(tab, starts.map(((x, y)) => berm(x, y, x + 6.0, y)) + [trap(93, 61)])
  tab.click("Job list")
  saying_so = "With over 20 jobs to dig, they’re in the order of placing."
  expect tab.is_visible(saying_so) and listed(tab)[20] == "Trap 1, 1 h 35 min, 102.5 m³"
  tab.click("Dug: Berm 1")
  expect not tab.is_visible(saying_so) and listed(tab)[20] == "Berm 1"
  expect listed(tab)[..2] == ["Trap 1, 35 min, 102.5 m³", "Berm 2, 38 min, 102.5 m³"]

  // The list doesn't scroll after the row that he ticked.
  expect tab.bounding_box("Dug: Trap 1").overlaps(tab.bounding_box(css("#job-list")))
}

test "no line of the list ends between a number and its unit" {
  set_time_limit(120s)
  (width, height) = each((1180, 820), (820, 1180), (390, 800))
  tab = open_tab("/")
  tab.resize(width, height)
  store_pieces(tab, full_plan)
  tab.click("Job list")
  wait(1s)
  parts = css("#job-list .phrase, #job-list b")
  unbroken = tab.texts(parts)
  expect ["9 m", "104 cm", "35 min", "39.2 m³.", "4 h."].all(figure => unbroken.has(figure))
  expect count_units(unbroken.join(" | ")) == count_units(tab.texts(css("#job-list")).join(""))

  // A line is under 30 pixels high, and two are over 40.
  expect tab.bounding_boxes(parts).all(box => box.height < 30.0)
}

fn count_units(text: Str) -> Int {
  [" m ", " m,", " m³", " cm", " min", " h ", " h."].sum(
    unit => text.split_text(unit).list().size - 1
  )
}

// What each job's row says of its water, in the order of the jobs' names.
fn credits(tab: BrowserTab) -> List<Text> {
  rows = tab.texts(css("#jobs li > div")).sorted()
  rows.flat_map(
    row => row.split_text(". ")
      .list()
      .filter(said => said.starts_with("Holds") or said.starts_with("Works"))
      .map(said => "{row.cut(':').0}: {said}")
  )
}

test "a berm that a ditch has cut away earns no credit, until the ditch is removed" {
  set_time_limit(120s)
  tab = open_tablet(:wide)
  lines = [berm(5, 69, 49, 69), ditch(5, 69, 49, 69)]
  store_pieces(tab, [trap(27, 63)] + if each(true, false) { lines } else { lines.reversed() })
  touch(tab, 7, 69)
  expect prompt(tab) == "This raindrop is held by Ditch 1."
  tab.click("Job list")
  expect credits(tab)
    == ["Berm 1: Holds no water of its own", "Ditch 1: Holds 10.6 m³", "Trap 1: Holds 23.4 m³"]
  tab.click("Remove Ditch 1")
  expect credits(tab) == ["Berm 1: Works with Trap 1", "Trap 1: Holds 28.4 m³"]
}

test "a berm's spill isn't counted twice when it comes back by way of another berm" {
  tab = open_tablet(:wide)
  store_pieces(tab, [berm(95, 45, 83, 65), berm(75, 47, 99, 69), berm(95, 57, 99, 69)])
  expect tab.texts(css(".exit.to-creek")) == ["Creek 29.2 m³"] and leaving(tab) == "121.0 m³"
  tab.click("Job list")
  expect credits(tab)[..2]
    == ["Berm 1: Holds 2.1 m³ and spills 26.9 m³", "Berm 2: Holds 8.5 m³ and spills 25.8 m³"]
}
