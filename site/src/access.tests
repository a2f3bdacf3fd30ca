// Page tests that it can be worked by a glove, a mouse or a keyboard, on any screen.
import test_tabs { css, open_tab }
import ./driving { leaving, open_with, prompt, strokes, tags, touch }
import ./geometry { Point }

with test_tabs

test "the keys alone can lay a berm and undo it" {
  tab = open_tab("/")
  tab.focus(css("#map"))
  for key in ["2", "enter", "escape", "up", "enter", "shift+right", "down", "enter"] {
    tab.press(key)
  }

  expect strokes(tab, "#works .body") == [[Point(75, 43), Point(85, 45)]]
  tab.press("ctrl+z")
  expect tags(tab).is_empty()
}

test "a mouse builds only while its button is down, and Escape calls off the drag" {
  tab = open_with("Ditch")
  tab.point_at(css("#map"), 31, 11)
  tab.point_at(css("#map"), 11, 41)
  tab.pointer_down()
  tab.point_at(css("#map"), 31, 41)
  expect prompt(tab) == "Lift to add this ditch: 20 m, 20 min."
  is_called_off = each(true, false)
  if is_called_off { tab.press("escape") }
  tab.pointer_up()
  expect tags(tab).is_empty() == is_called_off
}

test "every button fits a glove, and new words never move the map" {
  set_time_limit(120s)
  (width, height) = each((1024, 700), (820, 1180), (390, 800))
  tab = open_with("Trap")
  tab.resize(width, height)
  expect tab.bounding_boxes(css("button")).all(box => box.width >= 64.0 and box.height >= 64.0)
  expect not tab.overflows_horizontally(css("html"))
  before = tab.bounding_box(css("#map"))
  touch(tab, 95, 63)
  touch(tab, 57, 59)
  expect tab.bounding_box(css("#map")) == before
}

test "pressing things at random never breaks the page" {
  set_time_limit(120s)
  open_with("Trap").run_random_steps(40)
}

test "the example in README.md runs as shown" {
  tab = open_tab("/")
  expect tab.texts(css("#headline"))
    == ["Worst escape: 39.5 m³ of muddy water runs straight into the creek."]
  for key in ["tab", "space"] { tab.press(key) }
  expect prompt(tab) == "This raindrop runs straight into the creek." and leaving(tab) == "131.3 m³"
  for key in ["4", "shift+right", "shift+right", "shift+down", "shift+down", "space"] {
    tab.press(key)
  }

  expect prompt(tab) == "Trap 1 added: 6 × 6 m, 35 min." and leaving(tab) == "102.5 m³"
  expect tab.has_text(css("#headline"), "the storm drain")
  tab.click("As dug")
  expect leaving(tab) == "131.3 m³"
  tab.click("Job list")
  expect tab.has_text(css("#jobs"), "Center: 5 m from the east fence, 5 m from the south.")
  for button in ["Dug: Trap 1", "Close"] { tab.click(button) }
  expect leaving(tab) == "102.5 m³"
}
