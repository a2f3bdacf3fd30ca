// Page tests of dragging a trap to move it.
import test_tabs { BrowserTab, css, wait }
import ./driving {
  Held, covers, dig, drag, leaving, listed, open_tablet, open_with_four_traps, prompt, saved_layout,
  slide, store_pieces, strokes, tags,
}
import ./geometry { Point }
import ./samples { ditch, four_traps, full_plan, layout_of, trap }
import ./snapshots { plan_and_water }

with test_tabs

// All that the job list says, with a text for each job.
fn job_texts(tab: BrowserTab) -> List<Text> {
  tab.click("Job list")
  said = tab.texts(css("#jobs li > div"))
  tab.click("Close")
  said
}

fn is_said_of(tab: BrowserTab, name: Str, words: Str) -> Bool {
  job_texts(tab).any(job => job.starts_with(name) and job.contains(words))
}

test "the water follows a dragged trap, which stays where it's left" {
  set_time_limit(120s)
  tab = open_tablet(each(Held.wide, :tall))
  dig(tab, [trap(75, 45)])
  expect leaving(tab) == "115.8 m³"
  slide(tab, 75, 45, 93, 61)
  expect prompt(tab) == "Lift to move Trap 1 here." and leaving(tab) == "102.5 m³"
  expect strokes(tab, "#works .body") == [[Point(93, 61)]] and tab.count(css(".refused")) == 0
  expect covers(tab, ".ponds", 93, 61) and not covers(tab, ".ponds", 75, 45)
  expect saved_layout(tab) == layout_of([trap(75, 45)])
  tab.finger_up()
  expect prompt(tab) == "Trap 1 moved."
  for _ in 0..2 {
    expect strokes(tab, "#works .body") == [[Point(93, 61)]] and leaving(tab) == "102.5 m³"
    expect tab.texts(css("#digger")) == ["Digger 3 h 25 min left"]
    tab.reload()
  }
}

test "a move keeps every name, takes no time, and is one step for Undo" {
  set_time_limit(120s)
  tab = open_tablet(each(Held.wide, :tall))
  store_pieces(tab, full_plan)
  before = plan_and_water(tab)
  tab.click("Trap")
  drag(tab, 93, 61, 75, 45)
  expect saved_layout(tab) == layout_of([trap(75, 45)] + full_plan[1..])
  expect leaving(tab) == "25.0 m³" and tab.texts(css("#digger")) == ["Digger 34 min left"]
  expect is_said_of(tab, "Trap 1", "25 m from the east fence, 25 m from the south. 113 cm deep")
  tab.click("Job list")
  expect listed(tab).map(job => job.first_bytes(6))
    == ["Trap 3", "Trap 2", "Trap 4", "Berm 1", "Trap 1", "Berm 2", "Berm 3", "Berm 4"]
  expect listed(tab)[4] == "Trap 1, 2 h 29 min, 37.1 m³"
  for button in ["Close", "Undo"] { tab.click(button) }
  expect prompt(tab) == "Undone: Trap 1 is moved back." and leaving(tab) == "11.1 m³"
  expect plan_and_water(tab) == before and tab.is_disabled("Undo")
}

test "a moved trap gives the water and the job list of one that was placed there from the start" {
  set_time_limit(120s)
  (moved, placed) = (open_tablet(:wide), test_tabs.open_tab("/", browser: "another tablet"))
  store_pieces(moved, full_plan, dug: full_plan[2..5])
  store_pieces(placed, [full_plan[0], trap(21, 67)] + full_plan[2..], dug: full_plan[2..5])
  moved.click("Trap")
  drag(moved, 27, 63, 21, 67)
  expect plan_and_water(moved) == plan_and_water(placed) and job_texts(moved) == job_texts(placed)
}

test "once it's picked up, a trap can come back onto its old ground" {
  set_time_limit(120s)
  tab = open_tablet(each(Held.wide, :tall))
  dig(tab, four_traps[..1])
  wait(1s)
  slide(tab, 93, 61, 85, 61)
  tab.finger_move(css("#map"), 91, 61)
  tab.finger_up()
  expect is_said_of(tab, "Trap 1", "9 m from the east fence, 9 m from the south. 111 cm deep")
}

test "a drop on the old center, or a slide of under 4 m, is no step for Undo" {
  set_time_limit(120s)
  tab = open_tablet(each(Held.wide, :tall))
  dig(tab, four_traps[..1])
  wait(1s)
  (path, said): (List<F64>, Str) = each(
    ([85.0, 93.0], "Trap 1 stays where it was."),
    ([91.0], "There’s one there already. Nothing was changed."),
  )
  tab.finger_down(css("#map"), 93, 61)
  for x in path { tab.finger_move(css("#map"), x, 61) }
  tab.finger_up()
  expect prompt(tab) == said and saved_layout(tab) == layout_of([trap(93, 61)])
  tab.click("Undo")
  expect prompt(tab) == "Undone: Trap 1 is taken out."
}

test "a drop on another trap or the road is refused, and sliding off the map calls it off" {
  set_time_limit(120s)
  tab = open_tablet(each(Held.wide, :tall))
  dig(tab, four_traps)
  before = plan_and_water(tab)
  for (x, y, said) in [
    (7.0, 27.0, "There’s one there already."),
    (57.0, 59.0, "That would block the haul road."),
  ] {
    slide(tab, 27, 63, x, y)
    expect prompt(tab) == said
      and tab.count(css("#draft.refused")) == 1
      and plan_and_water(tab) == before
    tab.finger_up()
    expect prompt(tab) == "{said} Nothing was changed."
  }

  slide(tab, 27, 63, 33, 45)
  expect leaving(tab) == "41.4 m³"
  tab.finger_move(css("#map"), 33, -9)
  expect prompt(tab) == "You’re off the map. Lift to call it off."
  tab.finger_up()
  expect saved_layout(tab) == layout_of(four_traps)
  expect plan_and_water(tab) == before and leaving(tab) == "28.8 m³"
  tab.click("Undo")
  expect prompt(tab) == "Undone: Trap 4 is taken out."
}

test "a trap that's taken by its corner is centered under the finger, and leaves its ditch" {
  set_time_limit(120s)
  tab = open_tablet(each(Held.wide, :tall))
  dig(tab, four_traps[..1])
  tab.click("Ditch")
  drag(tab, 93, 61, 99, 67)
  expect leaving(tab) == "108.7 m³"
  tab.click("Trap")
  drag(tab, 91, 59, 85, 55)
  expect saved_layout(tab) == layout_of([trap(85, 55), ditch(93, 61, 99, 67)])
  expect leaving(tab) == "100.7 m³"
  expect is_said_of(tab, "Trap 1", "15 m from the east fence, 15 m from the south.")
}

test "a trap stops at the fence, and a drag from outside every trap digs a new one" {
  set_time_limit(120s)
  tab = open_tablet(each(Held.wide, :tall))
  dig(tab, four_traps[..1])
  wait(1s)
  drag(tab, 93, 61, 99, 69)
  expect is_said_of(tab, "Trap 1", "3 m from the east fence, 3 m from the south. 119 cm deep")
  drag(tab, 75, 45, 81, 53)
  expect prompt(tab) == "Trap 2 added: 6 × 6 m, 35 min." and tags(tab).size == 2
}

test "a cut-off touch calls off a move" {
  set_time_limit(120s)
  tab = open_with_four_traps()
  before = plan_and_water(tab)
  tab.focus(css("#map"))
  slide(tab, 27, 63, 11, 25)
  expect prompt(tab) == "Lift to move Trap 2 here."
  tab.cancel_touch()
  expect plan_and_water(tab) == before and saved_layout(tab) == layout_of(four_traps)
  tab.press("ctrl+z")
  expect prompt(tab) == "Undone: Trap 4 is taken out."
}

test "a second finger neither takes the trap nor picks up another" {
  tab = open_tablet(:wide)
  dig(tab, four_traps[..2])
  slide(tab, 93, 61, 75, 45)
  tab.finger_down(css("#map"), 27, 63, finger: 2)
  tab.finger_move(css("#map"), 33, 45, finger: 2)
  tab.finger_up(finger: 2)
  tab.finger_up()
  expect saved_layout(tab) == layout_of([trap(75, 45), trap(27, 63)])
}
