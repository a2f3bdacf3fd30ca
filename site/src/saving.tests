// Page tests that the foreman's work is still there when he comes back.
import json
import test_tabs { BrowserTab, open_blank_tab, open_tab }
import ./driving { drag, open_with, prompt, tags, touch }
import ./layout { Layout }
import ./pieces { Piece }
import ./snapshots { plan_and_water }

with test_tabs

test "the layout outlasts a reload" {
  tab = open_with("Berm")
  drag(tab, 15, 59, 41, 65)
  before = plan_and_water(tab)
  tab.reload()
  expect tags(tab) == ["B1"] and plan_and_water(tab) == before
}

// A browser that's killed loses its last minute of saves, except for those in `:unsent`.
fn crash_and_reopen(tab: BrowserTab) {
  for key in tab.stored_keys(:local) { tab.store(:local, key, none, is_heard: false) }
  tab.reload()
}

test "a trap outlasts a browser that's killed" {
  tab = open_with("Trap")
  touch(tab, 95, 63)
  crash_and_reopen(tab)
  expect tags(tab) == ["T1 Spills"]
}

test "whatever he did last, the page reads the same after a crash" {
  set_time_limit(120s)
  tab = open_with("Ditch")
  drag(tab, 15, 59, 41, 65)
  drag(tab, 81, 11, 81, 21)
  buttons: List<Text> = each(
    ["Berm"],
    ["Trap"],
    ["Remove"],
    ["Undo", "Raindrop"],
    ["Deluge 60 mm", "Raindrop"],
    ["Job list", "Clear the site", "Clear", "Close", "Raindrop"],
  )
  for button in buttons { tab.click(button) }
  drag(tab, 91, 11, 81, 15)
  before = plan_and_water(tab)
  crash_and_reopen(tab)
  expect plan_and_water(tab) == before
}

test "the layout and storm that an earlier version saved are carried on" {
  tab = open_blank_tab()
  tab.store(:local, "layout", `{"pieces":[{"trap":{"column":48,"row":32}}]}`)
  tab.store(:local, "storm", `"steady"`)
  tab.visit("/")
  tab.click("Berm")
  drag(tab, 11, 11, 21, 11)
  tab.reload()
  expect tags(tab) == ["T1 69%", "B1"]
  for button in ["Job list", "Clear the site", "Clear"] { tab.click(button) }
  tab.reload()
  expect tags(tab).is_empty()
}

const unread_warning = "Your saved layout couldn’t be read, so it isn’t shown."

test "he's told when his layout can't be read" {
  tab = open_tab("/")
  tab.store(:unsent, "layout", `{"pieces":[{"trap":{"col`)
  tab.reload()
  expect prompt(tab) == unread_warning
  tab.click("Trap")
  touch(tab, 95, 63)
  tab.click("Undo")
  tab.click("Trap")
  expect prompt(tab).starts_with("A trap holds")
}

test "whatever was saved, and wherever, all of it is shown or he's told" (
  wanted: (Piece, Piece),
  is_cut_short: Bool,
  is_inherited: Bool,
) {
  set_time_limit(120s)
  text = `{"pieces":` + json.encode([wanted.0, wanted.1]) + if is_cut_short { "" } else { "}" }
  tab = open_tab("/")
  tab.store(if is_inherited { :local } else { :unsent }, "layout", text)
  tab.reload()
  is_readable = json.try_decode<Layout>(text) is not none
  expect tags(tab).size == if is_readable { 2 } else { 0 }
  expect (prompt(tab) == unread_warning) != is_readable
}

test "a saved layout that blocks the road isn't loaded" {
  tab = open_tab("/")
  (column, loaded) = each((29, 0), (14, 1))
  tab.store(
    each(:unsent, :local),
    "layout",
    `{"pieces":[{"trap":{"row":30,"column":` + "{column}}}]}",
  )
  tab.reload()
  expect tags(tab).size == loaded
}

test "a saved layout with the same trap twice isn't loaded, and is kept aside" {
  tab = open_tab("/")
  twice = `{"pieces":[{"trap":{"column":14,"row":30}},{"trap":{"column":14,"row":30}}]}`
  tab.store(:unsent, "layout", twice)
  tab.reload()
  expect tags(tab).is_empty()
  tab.click("Trap")
  touch(tab, 27, 59)
  expect tags(tab).size == 1 and tab.stored(:unsent, "layout.unread") == twice
}
