// Page tests of the quick presses that are ignored. The guards take any pointer, but a finger's
// press is usually stopped as a bounce before it reaches them, so it's the mouse that tests them.
import test_tabs { css, open_tab, wait }
import ./driving {
  Held, Pointer, dig, drag, leaving, middle_of, open_tablet, open_with, open_with_four_traps, pick,
  pixel_of, prompt, saved_layout, store_berms, store_pieces, tags, tick, touch,
}
import ./samples { berm, four_traps, layout_of, partly_dug, trap }
import ./snapshots { plan_and_water }

with test_tabs

test "a quick second press on the map digs no second trap, and a later one counts" {
  pointer = each(Pointer.mouse, :finger)
  tab = open_with("Trap")
  pointer.tap(tab, pixel_of(tab, 21, 41))
  pointer.tap(tab, pixel_of(tab, 23, 41))
  expect prompt(tab) == "Trap 1 added: 6 × 6 m, 35 min."
  wait(500ms)
  pointer.tap(tab, pixel_of(tab, 23, 41))
  expect prompt(tab) == "There’s one there already. Nothing was changed."
}

test "a quick second press removes no second piece, on the map or in the list" {
  set_time_limit(120s)
  pointer = each(Pointer.mouse, :finger)
  tab = open_with("Trap")
  touch(tab, 27, 63)
  tab.click("Ditch")
  drag(tab, 49, 67, 27, 63)
  is_on_map = each(true, false)
  pick(tab, if is_on_map { "Remove" } else { "Job list" })
  for _ in 0..2 {
    if is_on_map {
      pointer.tap(tab, pixel_of(tab, 27, 63))
    } else {
      pointer.tap_on(tab, css("#jobs li:first-child button:last-child"))
    }

    wait(150ms)
  }

  expect tags(tab) == ["D1"]
}

test "a drag can carry straight on from the last, and a second removal needs only a pause" {
  set_time_limit(120s)
  pointer = each(Pointer.mouse, :finger)
  tab = open_with("Berm")
  corner = pixel_of(tab, 21, 41)
  pointer.drag(tab, pixel_of(tab, 11, 41), corner)
  pointer.drag(tab, corner, pixel_of(tab, 21, 51))
  expect tags(tab) == ["B1", "B2"]
  is_on_map = each(true, false)
  pick(tab, if is_on_map { "Remove" } else { "Job list" })
  for _ in 0..2 {
    if is_on_map { pointer.tap(tab, corner) } else { pointer.tap_on(tab, "Remove Berm 1") }
    wait(500ms)
  }

  expect tags(tab).is_empty()
}

test "Enter twice ends one line and starts the next, however quickly it's pressed" {
  tab = open_tab("/")
  tab.focus(css("#map"))
  for key in ["2", "enter", "shift+right", "enter", "enter", "shift+up", "enter"] { tab.press(key) }
  expect tags(tab) == ["B1", "B2"]
}

test "a quick second Space counts, and so does one with another tool" {
  tab = open_tablet(:wide)
  tab.focus(css("#map"))
  for key in ["4", "space"] { tab.press(key) }
  expect prompt(tab) == "Trap 1 added: 6 × 6 m, 35 min." and leaving(tab) == "115.8 m³"
  tab.press("space")
  expect prompt(tab) == "There’s one there already. Nothing was changed."
  for key in ["5", "space"] { tab.press(key) }
  expect prompt(tab) == "Trap removed, which frees 35 min." and leaving(tab) == "131.3 m³"
}

test "a quick click on the map counts once he has picked another tool" {
  tab = open_with("Trap")
  place = pixel_of(tab, 75, 45)
  Pointer.mouse.tap(tab, place)
  tab.press("5")
  Pointer.mouse.tap(tab, place)
  expect prompt(tab) == "Trap removed, which frees 35 min."
}

test "the mouse's quick second click is ignored after a new trap, after a move and on Undo" {
  set_time_limit(120s)
  tab = open_with_four_traps()
  for (from, to, said) in [
    (pixel_of(tab, 75, 45), pixel_of(tab, 75, 45), "Trap 5 added: 6 × 6 m, 35 min."),
    (pixel_of(tab, 93, 61), pixel_of(tab, 110, 45), "Trap 1 moved."),
  ] {
    Pointer.mouse.drag(tab, from, to)
    wait(150ms)
    Pointer.mouse.tap(tab, to)
    expect prompt(tab) == said
  }

  tab.double_click("Undo")
  expect prompt(tab) == "Undone: Trap 1 is moved back."
}

test "a quick press after a drop outside the fence isn't refused, but a later one is" {
  pointer = each(Pointer.mouse, :finger)
  tab = open_tablet(:wide)
  dig(tab, four_traps[..1])
  outside = pixel_of(tab, 110, 45)
  pointer.drag(tab, pixel_of(tab, 93, 61), outside)
  wait(150ms)
  pointer.tap(tab, outside)
  expect prompt(tab) == "Trap 1 moved." and saved_layout(tab) == layout_of([trap(97, 45)])
  wait(500ms)
  pointer.tap(tab, outside)
  expect prompt(tab) == "That’s outside the fence."
}

test "a key calls off a move, and a quick press where it ends digs and removes nothing" {
  set_time_limit(120s)
  pointer = each(Pointer.mouse, :finger)
  tab = open_with_four_traps()
  before = plan_and_water(tab)
  tab.focus(css("#map"))

  // It ends near enough to Trap 3 to remove it, and far enough to dig another.
  end = pixel_of(tab, 11, 25)
  pointer.press(tab, pixel_of(tab, 27, 63))
  pointer.slide_to(tab, end)
  expect prompt(tab) == "Lift to move Trap 2 here."
  tab.press(each("escape", "ctrl+z", "5"))
  pointer.lift(tab)
  wait(150ms)
  pointer.tap(tab, end)
  expect plan_and_water(tab) == before and saved_layout(tab) == layout_of(four_traps)
  tab.press("ctrl+z")
  expect prompt(tab) == "Undone: Trap 4 is taken out."
}

test "where Escape has called off a move, a later click digs a trap" {
  tab = open_with_four_traps()
  end = pixel_of(tab, 33, 45)
  Pointer.mouse.press(tab, pixel_of(tab, 27, 63))
  Pointer.mouse.slide_to(tab, end)
  tab.press("escape")
  tab.pointer_up()
  wait(150ms)
  Pointer.mouse.tap(tab, end)
  expect saved_layout(tab) == layout_of(four_traps)
  wait(500ms)
  Pointer.mouse.tap(tab, end)
  expect prompt(tab) == "Trap 5 added: 6 × 6 m, 35 min."
}

test "after a move that slides off onto Undo, a quick press undoes nothing, but a later one does" {
  set_time_limit(120s)
  pointer = each(Pointer.mouse, :finger)
  tab = open_tablet(each(Held.wide, :tall))
  dig(tab, four_traps)
  undo = middle_of(tab.bounding_box("Undo"))
  pointer.drag(tab, pixel_of(tab, 93, 61), undo)
  wait(150ms)
  pointer.tap(tab, undo)
  expect saved_layout(tab) == layout_of(four_traps) and leaving(tab) == "28.8 m³"
  wait(each(300ms, 500ms))
  pointer.tap(tab, undo)
  expect tags(tab).size == 3
  expect prompt(tab) == "Undone: Trap 4 is taken out." and leaving(tab) == "50.3 m³"
}

test "after a new line, the mouse's quick click counts outside the fence and on Undo" {
  set_time_limit(120s)
  tab = open_with_four_traps()
  tab.click("Berm")
  (end, said) = each(
    (pixel_of(tab, 110, 65), "That’s outside the fence."),
    (middle_of(tab.bounding_box("Undo")), "Undone: Trap 4 is taken out."),
  )
  Pointer.mouse.drag(tab, pixel_of(tab, 85, 65), end)
  wait(150ms)
  Pointer.mouse.tap(tab, end)
  expect prompt(tab) == said
}

test "a quick second press on Undo is ignored, but a later one and the Undo key aren't" {
  set_time_limit(120s)
  pointer = each(Pointer.mouse, :finger)
  tab = open_tablet(each(Held.wide, :tall))
  dig(tab, four_traps)
  pointer.tap_on(tab, "Undo")
  wait(150ms)
  pointer.tap_on(tab, "Undo")
  expect tags(tab).map(tag => tag.first_bytes(2)) == ["T1", "T2", "T3"]
  expect leaving(tab) == "50.3 m³" and tab.texts(css("#digger")) == ["Digger 2 h 15 min left"]
  expect prompt(tab) == "Undone: Trap 4 is taken out."
  wait(500ms)
  pointer.tap_on(tab, "Undo")
  expect tags(tab).size == 2 and leaving(tab) == "79.1 m³"
  tab.press("ctrl+z")
  tab.press("ctrl+z")
  expect tags(tab).is_empty()
}

test "a double press on Undo takes the peg, and leaves the trap" {
  set_time_limit(120s)
  pointer = each(Pointer.mouse, :finger)
  tab = open_tablet(each(Held.wide, :tall))
  dig(tab, four_traps[..1])
  tab.click("Berm")
  touch(tab, 21, 41)
  pointer.tap_on(tab, "Undo")
  wait(150ms)
  pointer.tap_on(tab, "Undo")
  expect tab.count(css("#peg")) == 0 and tags(tab) == ["T1 Spills"]
  expect prompt(tab).starts_with("A berm turns")
}

test "Undo's pause is timed from the last press that counted, and doesn't hold up Enter" {
  set_time_limit(120s)
  pointer = each(Pointer.mouse, :finger)
  tab = open_with_four_traps()
  for (pause, left) in [(0ms, 3), (350ms, 3), (100ms, 2)] {
    wait(pause)
    pointer.tap_on(tab, "Undo")
    expect tags(tab).size == left
  }

  tab.press_in("Undo", "enter")
  tab.press_in("Undo", "enter")
  expect tags(tab).is_empty()
}

test "a quick press after a tick does nothing, even on another of the list's buttons" {
  set_time_limit(120s)
  pointer = each(Pointer.mouse, :finger)
  tab = open_tablet(:wide)
  traps = four_traps[..2]
  store_pieces(tab, traps)
  for button in ["Job list", "Dug: Trap 1"] { tab.click(button) }
  wait(350ms)
  pointer.tap_on(tab, each("Dug: Trap 1", "Dug: Trap 2", "Remove Trap 2", "Clear the site"))
  expect saved_layout(tab) == partly_dug(traps, traps[..1]) and tab.count(css("dialog")) == 1
  wait(600ms)
  pointer.tap_on(tab, "Dug: Trap 2")
  expect saved_layout(tab) == partly_dug(traps, traps)
}

test "a quick click ticks nothing after a bin, and removes nothing after a tick" {
  set_time_limit(120s)
  tab = open_with_four_traps()
  for button in ["Job list", "Remove Trap 4"] { tab.click(button) }
  wait(150ms)
  tab.click("Dug: Trap 2")
  expect saved_layout(tab) == layout_of(four_traps[..3])
  wait(600ms)
  tab.click("Dug: Trap 2")
  expect prompt(tab) == "Trap 2 is ticked as dug."
  wait(150ms)
  tab.click("Remove Trap 1")
  expect saved_layout(tab) == partly_dug(four_traps[..3], [four_traps[1]])
}

test "Enter on a tick counts, even just after a click on one" {
  tab = open_tablet(:wide)
  store_pieces(tab, four_traps)
  for button in ["Job list", "Dug: Trap 1"] { tab.click(button) }
  tab.press_in("Dug: Trap 2", "enter")
  expect saved_layout(tab) == partly_dug(four_traps, four_traps[..2])
}

test "just after a bin, another bin waits even for Enter, but the question doesn't" {
  tab = open_tablet(:wide)
  store_pieces(tab, four_traps)
  for button in ["Job list", "Remove Trap 4"] { tab.click(button) }
  if each(true, false) {
    tab.click("Remove Trap 2")
  } else {
    tab.press_in("Remove Trap 2", "enter")
  }

  tab.click("Clear the site")
  expect tab.is_visible("Clear 3 pieces?")
}

test "a list that's opened again takes a press at once" {
  tab = open_tablet(:wide)
  store_pieces(tab, four_traps)
  for button in ["Job list", each("Dug: Trap 4", "Remove Trap 4"), "Close"] { tab.click(button) }
  tick(tab, "Trap 2")
  expect prompt(tab) == "Trap 2 is ticked as dug."
}

test "a double click on a bin removes one piece" {
  tab = open_tab("/")
  store_pieces(tab, [trap(95, 63), berm(27, 3, 27, 9)])
  tab.click("Job list")
  tab.double_click("Remove Trap 1")
  expect tab.texts(css("#jobs h3")) == ["Berm 1: 6 m, 3 min"]
}

test "no row's button can appear under the pointer that opens the list" {
  set_time_limit(120s)
  (width, height) = each((1024, 768), (768, 1024), (600, 880), (390, 800), (800, 390))
  tab = open_tab("/")
  tab.resize(width, height)
  store_pieces(tab, four_traps[..1])
  opener = tab.bounding_box("Job list")
  tab.click("Job list")
  wait(1s)
  for box in tab.bounding_boxes(css("#jobs button")) {
    expect box.x + box.width < opener.x or box.x > opener.x + opener.width
  }
}

test "however long the list, neither choice appears under the pointer that asked, or near it" {
  set_time_limit(120s)
  (width, height) = each((1024, 700), (768, 1024), (390, 800), (800, 390))
  tab = open_tab("/")
  tab.resize(width, height)
  tab.click("Job list")
  for count in 1..=11 {
    store_berms(tab, count)
    tab.hover("Clear the site")
    asked = tab.bounding_box("Clear the site")
    tab.click("Clear the site")
    choices = tab.bounding_boxes(css("dialog.confirm button"))
    expect choices.all(choice => choice.y + choice.height < asked.y - 30.0)
    tab.click("Keep them")
  }
}
