// Page tests that a dug piece stays.
import test_tabs { css }
import ./driving { Held, dig, leaving, open_tablet, pick, prompt, saved_layout, store_pieces, tags, tick, touch }
import ./samples { berm, four_traps, partly_dug }
import ./snapshots { plan_and_water }

with test_tabs

const trap_3 = four_traps[2]

test "removing a dug piece is refused, and adds no step to Undo" {
  set_time_limit(120s)
  tab = open_tablet(each(Held.wide, :tall))
  dig(tab, four_traps)
  tick(tab, "Trap 3")
  pick(tab, "Remove")
  touch(tab, 5, 25)
  expect prompt(tab) == "Trap 3 is already dug. Nothing was changed."
  expect saved_layout(tab) == partly_dug(four_traps, [trap_3])
  pick(tab, "Undo")
  expect prompt(tab) == "Undone: Trap 3’s tick is taken back."
  touch(tab, 5, 25)
  expect tags(tab).size == 3
}

test "the list can neither remove nor clear a dug piece" {
  set_time_limit(120s)
  tab = open_tablet(each(Held.wide, :tall))
  dig(tab, four_traps)
  tick(tab, "Trap 3")
  before = plan_and_water(tab)
  tab.click("Job list")
  expect tab.is_disabled("Remove Trap 3")
  tab.click("Clear the site")
  expect tab.is_visible("Clear 3 pieces?")
  tab.click("Clear")
  expect tab.is_checked("Dug: Trap 1") and not tab.is_visible("Clear the site")
  tab.click("Close")
  expect saved_layout(tab) == partly_dug([trap_3], [trap_3]) and leaving(tab) == "102.5 m³"
  expect prompt(tab) == "Cleared 3 pieces, and kept 1. Undo brings it all back."
  tab.click("Undo")
  expect prompt(tab) == "Undone: the 3 cleared pieces are back."
  expect plan_and_water(tab) == before and saved_layout(tab) == partly_dug(four_traps, [trap_3])
}

test "a tab that slept through a tick can't remove that piece, or clear what it didn't count" {
  set_time_limit(120s)
  tab = open_tablet(each(Held.wide, :tall))
  store_pieces(tab, four_traps)
  unseen = berm(1, 9, 1, 45)
  store_pieces(tab, four_traps + [unseen], dug: [trap_3], is_heard: false)
  buttons: List<Text> =
    each(["Remove"], ["Job list", "Remove Trap 3"], ["Job list", "Clear the site"])
  for button in buttons { tab.click(button) }
  if buttons.has("Remove") { touch(tab, 5, 25) }
  if buttons.has("Clear the site") {
    expect tab.is_visible("Clear 4 pieces?")
    tab.click("Clear")
    expect saved_layout(tab) == partly_dug([trap_3, unseen], [trap_3])
    expect prompt(tab) == "Cleared 3 pieces, and kept 2. Undo brings it all back."
  } else {
    expect saved_layout(tab) == partly_dug(four_traps + [unseen], [trap_3])
    expect prompt(tab) == "Trap 3 is already dug. Nothing was changed."
  }
}

test "if all that it counted has been dug since, Clear changes nothing and says so" {
  tab = open_tablet(:wide)
  store_pieces(tab, four_traps)
  for button in ["Job list", "Clear the site"] { tab.click(button) }
  store_pieces(tab, four_traps, dug: four_traps, is_heard: false)
  for button in ["Clear", "Close"] { tab.click(button) }
  expect prompt(tab) == "Those pieces are already dug or gone. Nothing was changed."
  expect tags(tab).size == 4 and tab.is_disabled("Undo")
}

test "the question goes if another tab ticks a piece" {
  tab = open_tablet(:wide)
  store_pieces(tab, four_traps)
  for button in ["Job list", "Clear the site"] { tab.click(button) }
  store_pieces(tab, four_traps, dug: [trap_3])
  expect tab.count(css("dialog.confirm")) == 0
  tab.click("Clear the site")
  expect tab.is_visible("Clear 3 pieces?")
}
