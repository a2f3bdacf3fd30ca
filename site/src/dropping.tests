// Page tests that however a move ends, its bounce does nothing.
import test_tabs { css, wait }
import ./driving {
  Held, dig, drag, middle_of, open_tablet, open_with_four_traps, pixel_of, press_pixel, prompt,
  saved_layout, slide, slide_to_pixel, tags, tap_middle_of, touch,
}
import ./samples { four_traps, layout_of, trap }
import ./snapshots { plan_and_water }

with test_tabs

test "the bounce of a drop outside the fence isn't refused, but a later tap there is" {
  tab = open_tablet(:wide)
  dig(tab, four_traps[..1])
  drag(tab, 93, 61, 110, 45)
  wait(150ms)
  touch(tab, 110, 45)
  expect prompt(tab) == "Trap 1 moved." and saved_layout(tab) == layout_of([trap(97, 45)])
  wait(500ms)
  touch(tab, 110, 45)
  expect prompt(tab) == "That’s outside the fence."
}

test "a key or a cut-off touch calls off a move, and a bounce then digs and removes nothing" {
  set_time_limit(120s)
  tab = open_with_four_traps()
  before = plan_and_water(tab)
  tab.focus(css("#map"))

  // The finger ends near enough to Trap 3 to remove it, and far enough to dig another.
  slide(tab, 27, 63, 11, 25)
  expect prompt(tab) == "Lift to move Trap 2 here."
  if each(none, "escape", "ctrl+z", "5") is some(key) {
    tab.press(key)
    tab.finger_up()
    wait(150ms)
    touch(tab, 11, 25)
  } else {
    tab.cancel_touch()
  }

  expect plan_and_water(tab) == before and saved_layout(tab) == layout_of(four_traps)
  tab.press("ctrl+z")
  expect prompt(tab) == "Undone: Trap 4 is taken out."
}

test "the bounce of a move that slides off onto Undo undoes nothing, but a later tap does" {
  set_time_limit(120s)
  tab = open_tablet(each(Held.wide, :tall))
  dig(tab, four_traps)
  undo = tab.bounding_box("Undo")
  press_pixel(tab, pixel_of(tab, 93, 61))
  slide_to_pixel(tab, middle_of(undo))
  tab.finger_up()
  wait(150ms)
  tap_middle_of(tab, undo)
  expect saved_layout(tab) == layout_of(four_traps)
  wait(300ms)
  tap_middle_of(tab, undo)
  expect tags(tab).size == 3
}

test "a second finger neither takes the trap nor picks up another" {
  tab = open_tablet(:wide)
  dig(tab, four_traps[..2])
  slide(tab, 93, 61, 75, 45)
  tab.finger_down(css("#map"), 27, 63, finger: 2)
  tab.finger_move(css("#map"), 33, 45, finger: 2)
  tab.finger_up(finger: 2)
  tab.finger_up()
  expect saved_layout(tab) == layout_of([trap(75, 45), trap(27, 63)])
}
