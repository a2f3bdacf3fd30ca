// Page tests that however a move ends, its bounce does nothing.
import test_tabs { css }
import ./driving { dig, open_tablet, open_with_four_traps, prompt, saved_layout, slide }
import ./samples { four_traps, layout_of, trap }
import ./snapshots { plan_and_water }

with test_tabs

test "a cut-off touch calls off a move" {
  set_time_limit(120s)
  tab = open_with_four_traps()
  before = plan_and_water(tab)
  tab.focus(css("#map"))
  slide(tab, 27, 63, 11, 25)
  expect prompt(tab) == "Lift to move Trap 2 here."
  tab.cancel_touch()
  expect plan_and_water(tab) == before and saved_layout(tab) == layout_of(four_traps)
  tab.press("ctrl+z")
  expect prompt(tab) == "Undone: Trap 4 is taken out."
}

test "a second finger neither takes the trap nor picks up another" {
  tab = open_tablet(:wide)
  dig(tab, four_traps[..2])
  slide(tab, 93, 61, 75, 45)
  tab.finger_down(css("#map"), 27, 63, finger: 2)
  tab.finger_move(css("#map"), 33, 45, finger: 2)
  tab.finger_up(finger: 2)
  tab.finger_up()
  expect saved_layout(tab) == layout_of([trap(75, 45), trap(27, 63)])
}
