// Page tests that a touch does just what it seems to.
import test_tabs { css }
import ./driving { open_with, prompt, readings }

with test_tabs

test "a line that's dragged off the map is no longer promised" {
  tab = open_with("Berm")
  before = readings(tab)
  tab.finger_down(css("#map"), 81, 21)
  tab.finger_move(css("#map"), 81, -4)
  expect prompt(tab) == "You’re off the map. Lift to call it off."
  expect tab.count(css("#draft")) == 0 and readings(tab) == before
  tab.finger_move(css("#map"), 81, -2)
  tab.finger_up()
  expect prompt(tab) == "Berm 1 added: 20 m, 10 min."
}
