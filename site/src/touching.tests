// Page tests that a touch does just what it seems to.
import random
import test_tabs { BrowserTab, css, wait }
import ./driving { drag, open_with, pick, pixel_in, prompt, strokes, tags, tap_pixel, touch }
import ./snapshots { plan_and_water }

with test_tabs

test "a line that's dragged off the map is no longer promised" {
  tab = open_with("Berm")
  before = plan_and_water(tab)
  tab.finger_down(css("#map"), 81, 21)
  tab.finger_move(css("#map"), 81, -4)
  expect prompt(tab) == "You’re off the map. Lift to call it off."
  expect tab.count(css("#draft")) == 0 and plan_and_water(tab) == before
  tab.finger_move(css("#map"), 81, -2)
  tab.finger_up()
  expect prompt(tab) == "Berm 1 added: 20 m, 10 min."
}

test "wherever a finger lifts, he gets just what was shown under it" {
  set_time_limit(240s)
  var dice = random.new(1)
  tab = open_with("Raindrop")
  touch(tab, 75, 45)
  for turn in 0..18 {
    tab.click(["Berm", "Ditch", "Trap"][turn % 3])
    (x, y) = (dice.float() * 100.0, dice.float() * 70.0)
    tab.finger_down(css("#map"), x, y)
    tab.finger_move(css("#map"), x + dice.float() * 80.0 - 40.0, dice.float() * 115.0 - 18.0)
    (shown, trail) = (plan_and_water(tab), strokes(tab, ".trail"))
    is_promised = prompt(tab).starts_with("Lift to add")
    tab.finger_up()
    expect prompt(tab).contains("added") == is_promised
    expect plan_and_water(tab) == shown and strokes(tab, ".trail") == trail
  }
}

test "Remove takes the trap when it's touched on the side where its ditch comes in" {
  tab = open_with("Trap")
  touch(tab, 27, 63)
  tab.click("Ditch")
  drag(tab, 49, 67, 27, 63)
  pick(tab, "Remove")
  touch(tab, 29.5, 63.5)
  expect tags(tab) == ["D1"]
}

fn touch_part_of(tab: BrowserTab, selector: Str, across: F64, down: F64) {
  tap_pixel(tab, pixel_in(tab.bounding_box(css(selector)), across, down))
}

test "tapping a peg's flag pulls it out" {
  tab = open_with("Berm")
  touch(tab, 21, 41)
  wait(1s)
  touch_part_of(tab, "#peg path", 0.3, 0.2)
  expect tags(tab).is_empty() and tab.count(css("#peg")) == 0
}

test "any side of a peg pulls it out, even beside an end that a line would jump to" {
  set_time_limit(120s)
  tab = open_with("Ditch")
  drag(tab, 25, 41, 41, 41)
  for x in [20.5, 11.0] {
    for degrees in 0..360 by 45 {
      touch(tab, x, 41)
      wait(1s)
      angle = F64(degrees).to_radians()
      touch_part_of(tab, "#peg", 0.5 + 0.4 * angle.cos(), 0.5 + 0.4 * angle.sin())
      expect tags(tab) == ["D1"] and tab.count(css("#peg")) == 0
      wait(1s)
    }
  }
}
