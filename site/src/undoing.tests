// Page tests of how much Undo takes back, and what it says.
import test_tabs { css, wait }
import ./driving { Held, dig, drag, leaving, open_tablet, open_with_four_traps, prompt, tags, touch }
import ./samples { four_traps }

with test_tabs

test "a bounce on Undo is ignored, but a later tap and the Undo key aren't" {
  set_time_limit(120s)
  tab = open_tablet(each(Held.wide, :tall))
  dig(tab, four_traps)
  tab.tap("Undo")
  wait(150ms)
  tab.tap("Undo")
  expect tags(tab).map(tag => tag.first_bytes(2)) == ["T1", "T2", "T3"]
  expect leaving(tab) == "50.3 m³" and tab.texts(css("#digger")) == ["Digger 2 h 15 min left"]
  expect prompt(tab) == "Undone: Trap 4 is taken out."
  wait(500ms)
  tab.tap("Undo")
  expect tags(tab).size == 2 and leaving(tab) == "79.1 m³"
  tab.press("ctrl+z")
  tab.press("ctrl+z")
  expect tags(tab).is_empty()
}

test "a bounce on Undo takes the peg, and leaves the trap" {
  set_time_limit(120s)
  tab = open_tablet(each(Held.wide, :tall))
  dig(tab, four_traps[..1])
  tab.click("Berm")
  touch(tab, 21, 41)
  tab.tap("Undo")
  wait(150ms)
  tab.tap("Undo")
  expect tab.count(css("#peg")) == 0 and tags(tab) == ["T1 Spills"]
  expect prompt(tab).starts_with("A berm turns")
}

test "a bounce is timed from the last tap that counted, and Enter on Undo isn't one" {
  set_time_limit(120s)
  tab = open_with_four_traps()
  for (pause, left) in [(0ms, 3), (350ms, 3), (100ms, 2)] {
    wait(pause)
    tab.tap("Undo")
    expect tags(tab).size == left
  }

  tab.press_in("Undo", "enter")
  tab.press_in("Undo", "enter")
  expect tags(tab).is_empty()
}

test "the strip says what each Undo took back" {
  set_time_limit(120s)
  tab = open_tablet(:wide)
  tab.click("Berm")
  drag(tab, 11, 41, 21, 41)
  dig(tab, four_traps[..2])
  for button in ["Job list", "Remove Trap 1", "Clear the site", "Clear", "Close"] {
    tab.click(button)
  }

  for said in [
    "the 2 cleared pieces are back",
    "Trap 1 is back",
    "Trap 2 is taken out",
    "Trap 1 is taken out",
    "Berm 1 is taken out",
  ] {
    tab.press("ctrl+z")
    expect prompt(tab) == "Undone: {said}."
  }
}
