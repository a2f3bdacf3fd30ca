// Page tests of what happens when another tab changes the layout or the storm. A tab that sleeps
// only finds out when it next tries to change the layout.
import json
import test_tabs { css, open_tab, wait }
import ./driving {
  Held, dig, drag, leaving, open_tablet, open_with, open_with_four_traps, prompt, saved_layout,
  slide, store_berms, store_pieces, tags, tick, touch,
}
import ./pieces { Piece }
import ./samples { berm, ditch, four_traps, full_plan, layout_of, partly_dug, trap }

with test_tabs

test "another tab's storm stops the rain that's playing here" {
  tab = open_with_four_traps()
  tab.click("Watch it rain")
  wait(2s)
  expect tab.is_visible("Skip")
  tab.store(:unsent, "storm", `"deluge"`)
  expect not tab.is_visible("Skip")
    and tab.texts(css(".storms [aria-pressed=true]")) == ["Deluge 60 mm"]
  expect tab.texts(css("#account h2")) == ["Rain on site 420.0 m³"] and leaving(tab) == "124.1 m³"
}

test "a sleeping tab can't move a trap that another has moved or removed" {
  set_time_limit(120s)
  tab = open_tablet(each(Held.wide, :tall))
  dig(tab, four_traps)
  instead: List<Piece> = each([], [trap(29, 63)])
  left = four_traps[..1] + instead + four_traps[2..]
  store_pieces(tab, left, is_heard: false)
  drag(tab, 27, 63, 33, 45)
  expect prompt(tab) == "Another tab has changed that trap. Nothing was changed."
  expect tab.count(css("#prompt.refusal")) == 1
  expect saved_layout(tab) == layout_of(left) and tags(tab).size == left.size
  expect tab.is_disabled("Undo")
}

test "a sleeping tab's move, and the Undo of it, keep another's changes to other pieces" {
  set_time_limit(120s)
  tab = open_tablet(each(Held.wide, :tall))
  dig(tab, four_traps)
  (left, name): (List<Piece>, Str) =
    each((four_traps + full_plan[7..], "Trap 2"), (four_traps[1..], "Trap 1"))
  store_pieces(tab, left, is_heard: false)
  drag(tab, 27, 63, 33, 45)
  expect prompt(tab) == "{name} moved."
  expect saved_layout(tab)
    == layout_of(left.map(piece => if piece == trap(27, 63) { trap(33, 45) } else { piece }))
  tab.click("Undo")
  expect saved_layout(tab) == layout_of(left) and tab.is_disabled("Undo")
}

test "if another tab takes the trap from under his finger, no other is moved or dug" {
  set_time_limit(120s)
  tab = open_with_four_traps()
  slide(tab, 27, 63, each(27.0, 33.0), 63)
  left = [four_traps[0], trap(29, 63)] + four_traps[2..]
  store_pieces(tab, left)
  tab.finger_move(css("#map"), 33, 45)
  expect prompt(tab) == "Another tab has changed that trap."
  tab.finger_up()
  expect prompt(tab) == "Another tab has changed that trap. Nothing was changed."
  expect saved_layout(tab) == layout_of(left)
}

test "Remove, the bin and the tick change nothing once another tab has moved or removed the trap" {
  set_time_limit(120s)
  tab = open_with_four_traps()
  button = each(none, "Remove Trap 2", "Dug: Trap 2")
  (instead, leaves): (List<Piece>, Str) = each(([trap(33, 45)], "41.4 m³"), ([], "52.2 m³"))
  tab.click(if button is none { "Remove" } else { "Job list" })
  wait(1s)
  left = four_traps[..1] + instead + four_traps[2..]
  store_pieces(tab, left, is_heard: false)
  if button is some(label) { tab.tap(label) } else { touch(tab, 27, 63) }
  expect prompt(tab) == "Another tab has changed that trap. Nothing was changed."
  if button is not none { tab.click("Close") }
  expect tab.count(css("#prompt.refusal")) == 1
  expect saved_layout(tab) == layout_of(left) and tags(tab).size == left.size
  expect leaving(tab) == leaves and tab.is_disabled("Undo")
}

test "the strip says which kind of line another tab has removed" {
  tab = open_with("Job list")
  (line, kind) = each((berm(5, 69, 49, 69), "Berm"), (ditch(5, 69, 49, 69), "Ditch"))
  store_pieces(tab, [line])
  store_pieces(tab, [], is_heard: false)
  tab.click(each("Remove {kind} 1", "Dug: {kind} 1"))
  expect prompt(tab) == "Another tab has changed that {kind.lower_ascii()}. Nothing was changed."
}

test "Undo never erases another tab's work" {
  tab = open_with("Trap")
  touch(tab, 95, 63)
  both = json.encode(layout_of([trap(95, 63), trap(27, 63)]))
  tab.store(:unsent, "layout", both, is_heard: each(true, false))
  if tab.is_enabled("Undo") { tab.click("Undo") }
  expect tags(tab).size == 2 and tab.stored(:unsent, "layout") == both
}

test "a sleeping tab's tick keeps another's ticks, and doesn't bring back what it removed" {
  set_time_limit(120s)
  (first, second) = (trap(93, 61), trap(27, 63))
  tab = open_tablet(:wide)
  store_pieces(tab, [first, second])
  other_tab = each("ticks the other", "ticks it", "removes it")
  left = [first, second].filter(piece => piece != first or other_tab != "removes it")
  store_pieces(
    tab,
    left,
    dug: if other_tab == "ticks it" { left } else { [second] },
    is_heard: false,
  )
  tick(tab, "Trap 1")
  expect saved_layout(tab) == partly_dug(left, left)
  expect tab.is_enabled("Undo") == (other_tab == "ticks the other")
  expect prompt(tab).ends_with("Nothing was changed.") == (other_tab == "removes it")
}

test "the question goes if another tab changes the pieces" {
  tab = open_tab("/")
  store_berms(tab, 2)
  for button in ["Job list", "Clear the site"] { tab.click(button) }
  store_berms(tab, 3)
  expect tab.count(css("dialog.confirm")) == 0
  tab.click("Clear the site")
  expect tab.is_visible("Clear 3 pieces?")
}

test "the question goes if another tab ticks a piece" {
  tab = open_tablet(:wide)
  store_pieces(tab, four_traps)
  for button in ["Job list", "Clear the site"] { tab.click(button) }
  store_pieces(tab, four_traps, dug: [four_traps[2]])
  expect tab.count(css("dialog.confirm")) == 0
  tab.click("Clear the site")
  expect tab.is_visible("Clear 3 pieces?")
}

test "if all that it counted has been dug since, Clear changes nothing and says so" {
  tab = open_tablet(:wide)
  store_pieces(tab, four_traps)
  for button in ["Job list", "Clear the site"] { tab.click(button) }
  store_pieces(tab, four_traps, dug: four_traps, is_heard: false)
  for button in ["Clear", "Close"] { tab.click(button) }
  expect prompt(tab) == "Those pieces are already dug or gone. Nothing was changed."
  expect tags(tab).size == 4 and tab.is_disabled("Undo")
}

test "a sleeping tab's Clear counts a trap that another has moved as gone" {
  tab = open_tablet(:wide)
  dig(tab, four_traps[..1])
  tab.click("Job list")
  store_pieces(tab, [trap(75, 45)], is_heard: false)
  tab.click("Clear the site")
  expect tab.is_visible("Clear 1 piece?")
  for button in ["Clear", "Close"] { tab.click(button) }
  expect prompt(tab) == "Those pieces are already dug or gone. Nothing was changed."
  expect saved_layout(tab) == layout_of([trap(75, 45)]) and leaving(tab) == "115.8 m³"

  // Unlike the other changes that come to nothing, this one isn't shown as a refusal.
  expect tab.count(css("#prompt.refusal")) == 0
}
