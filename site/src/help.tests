// Page tests of what Help says.
import test_tabs { css }
import ./driving { open_with, prompt }

with test_tabs

test "the help gives the model's assumptions and limits" {
  tab = open_with("Help")
  expect tab.has_text(css("dialog"), "Bare soil soaks up the first 5 mm and sheds 60% of the rest.")
  expect tab.has_text(css("dialog"), "fills as one pond, so a raindrop can be drawn climbing")
  expect tab.has_text(css("dialog"), "45 cm high everywhere, so a trickle can cross it on steep")
  tab.click("Close")
  expect tab.count(css("dialog")) == 0
}

test "the help explains how to run the afternoon" {
  tab = open_with("Help")
  for said in [
    "from the nearer fences",
    "only one job ahead",
    "With over 20",
    "can’t be removed or cleared",
    "only the dug pieces",
  ] {
    expect tab.has_text(css("dialog"), said)
  }
}

test "the Trap tool's hint and the help both mention dragging a trap" {
  tab = open_with("Trap")
  expect prompt(tab) == "A trap holds about 29 m³. Tap a stream to dig one, or drag one to move it."
  tab.click("Help")
  expect tab.has_text(css("dialog"), "drag a trap to try it somewhere else")
}
