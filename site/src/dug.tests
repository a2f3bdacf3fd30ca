// Page tests that a dug piece stays.
import test_tabs
import ./driving {
  Held, dig, leaving, open_tablet, open_with_four_traps, pick, prompt, saved_layout, slide,
  store_pieces, tags, tick, touch,
}
import ./samples { berm, four_traps, partly_dug }
import ./snapshots { plan_and_water }

with test_tabs

const trap_3 = four_traps[2]

test "removing a dug piece is refused, and adds no step to Undo" {
  set_time_limit(120s)
  tab = open_tablet(each(Held.wide, :tall))
  dig(tab, four_traps)
  tick(tab, "Trap 3")
  pick(tab, "Remove")
  touch(tab, 5, 25)
  expect prompt(tab) == "Trap 3 is already dug. Nothing was changed."
  expect saved_layout(tab) == partly_dug(four_traps, [trap_3])
  pick(tab, "Undo")
  expect prompt(tab) == "Undone: Trap 3’s tick is taken back."
  touch(tab, 5, 25)
  expect tags(tab).size == 3
}

test "the list can neither remove nor clear a dug piece" {
  set_time_limit(120s)
  tab = open_tablet(each(Held.wide, :tall))
  dig(tab, four_traps)
  tick(tab, "Trap 3")
  before = plan_and_water(tab)
  tab.click("Job list")
  expect tab.is_disabled("Remove Trap 3")
  tab.click("Clear the site")
  expect tab.is_visible("Clear 3 pieces?")
  tab.click("Clear")
  expect tab.is_checked("Dug: Trap 1") and not tab.is_visible("Clear the site")
  tab.click("Close")
  expect saved_layout(tab) == partly_dug([trap_3], [trap_3]) and leaving(tab) == "102.5 m³"
  expect prompt(tab) == "Cleared 3 pieces, and kept 1. Undo brings it all back."
  tab.click("Undo")
  expect prompt(tab) == "Undone: the 3 cleared pieces are back."
  expect plan_and_water(tab) == before and saved_layout(tab) == partly_dug(four_traps, [trap_3])
}

test "a tab that slept through a tick can't remove that piece, or clear what it didn't count" {
  set_time_limit(120s)
  tab = open_tablet(each(Held.wide, :tall))
  store_pieces(tab, four_traps)
  unseen = berm(1, 9, 1, 45)
  store_pieces(tab, four_traps + [unseen], dug: [trap_3], is_heard: false)
  buttons: List<Text> =
    each(["Remove"], ["Job list", "Remove Trap 3"], ["Job list", "Clear the site"])
  for button in buttons { tab.click(button) }
  if buttons.has("Remove") { touch(tab, 5, 25) }
  if buttons.has("Clear the site") {
    expect tab.is_visible("Clear 4 pieces?")
    tab.click("Clear")
    expect saved_layout(tab) == partly_dug([trap_3, unseen], [trap_3])
    expect prompt(tab) == "Cleared 3 pieces, and kept 2. Undo brings it all back."
  } else {
    expect saved_layout(tab) == partly_dug(four_traps + [unseen], [trap_3])
    expect prompt(tab) == "Trap 3 is already dug. Nothing was changed."
  }
}

test "a dug trap stays where it is, whichever tab ticked it" {
  set_time_limit(120s)
  tab = open_with_four_traps()
  is_heard = each(true, false)
  store_pieces(tab, four_traps, dug: [four_traps[1]], is_heard: is_heard)
  slide(tab, 27, 63, 33, 45)
  if is_heard {
    expect prompt(tab) == "Trap 2 is already dug." and leaving(tab) == "28.8 m³"
  }

  tab.finger_up()
  expect prompt(tab) == "Trap 2 is already dug. Nothing was changed."
  expect saved_layout(tab) == partly_dug(four_traps, [four_traps[1]]) and tab.is_disabled("Undo")
}
