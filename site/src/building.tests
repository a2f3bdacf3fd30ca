// Page tests of placing pieces, and of the slips that a gloved hand makes.
import random
import test_tabs { BrowserTab, css, wait }
import ./driving {
  covers, drag, open_tablet, open_with, pick, pixel_in, prompt, strokes, tags, tap_pixel, tint_at,
  touch,
}
import ./geometry { Point }
import ./snapshots { plan_and_water }

with test_tabs

test "a trap holds a steady rain, and spills a heavy one" {
  tab = open_with("Trap")
  touch(tab, 95, 63)
  expect prompt(tab) == "Trap 1 added: 6 × 6 m, 35 min."
  expect tab.texts(css("#digger")) == ["Digger 3 h 25 min left"]
  expect tags(tab) == ["T1 Spills"] and tint_at(tab, 75, 45) == "striped creek"
  expect covers(tab, ".ponds", 95, 63) and not covers(tab, ".ponds", 89, 63)

  // The trap takes 28.8 m³ of the creek's 39.5, which leaves the drain as the worst.
  expect tab.texts(css(".exit.to-creek, .exit.worst")) == ["Creek 10.7 m³", "Storm drain 35.5 m³"]
  expect tab.texts(css("#account dd")) == ["113.7 m³", "28.8 m³", "102.5 m³"]
  expect tab.is_visible("21% of the runoff is caught.")
  tab.click("Steady 20 mm")
  expect tags(tab) == ["T1 69%"] and tint_at(tab, 75, 45) == "held"
}

test "two taps lay the same line as a drag" {
  set_time_limit(120s)
  (tool, cost) = each(("Berm", "13 min"), ("Ditch", "26 min"))
  tab = open_with(tool)
  if each(true, false) {
    drag(tab, 15, 63, 41, 63)
  } else {
    touch(tab, 41, 63)
    expect tab.is_visible(css("#peg")) and tags(tab).is_empty()
    touch(tab, 15, 63)
  }

  expect prompt(tab) == "{tool} 1 added: 26 m, {cost}." and tab.count(css("#peg")) == 0
  expect strokes(tab, "#works .piece-{tool.lower_ascii()} .body")
    == [[Point(15, 63), Point(41, 63)]]
}

test "the digger runs out of time" {
  tab = open_with("Trap")
  for i in 0..7 { touch(tab, 11, F64(7 + 8 * i)) }
  expect prompt(tab) == "That takes 35 min, with only 30 min left. Nothing was changed."
  expect tags(tab).size == 6
}

test "the water follows a draft, which is dropped if the touch is cut off or slides off the map" {
  set_time_limit(120s)
  tab = open_with("Trap")
  before = plan_and_water(tab)
  tab.finger_down(css("#map"), 79, 51)
  expect prompt(tab) == "Lift to add this trap: 6 × 6 m, 35 min." and tint_at(tab, 75, 45) == "held"
  if each(true, false) {
    tab.cancel_touch()
  } else {
    tab.finger_move(css("#map"), 85, -9)
    tab.finger_up()
  }

  expect plan_and_water(tab) == before and tab.stored(:unsent, "layout") is none
}

test "a line that's dragged off the map is no longer promised" {
  tab = open_with("Berm")
  before = plan_and_water(tab)
  tab.finger_down(css("#map"), 81, 21)
  tab.finger_move(css("#map"), 81, -4)
  expect prompt(tab) == "You’re off the map. Lift to call it off."
  expect tab.count(css("#draft")) == 0 and plan_and_water(tab) == before
  tab.finger_move(css("#map"), 81, -2)
  tab.finger_up()
  expect prompt(tab) == "Berm 1 added: 20 m, 10 min."
}

test "sliding off the map takes the raindrop away, and pulls out a peg" {
  set_time_limit(120s)
  tab = open_tablet(:wide)
  touch(tab, 75, 45)
  expect tab.count(css(".trail")) == 1
  wait(1s)
  drag(tab, 75, 45, 75, -9)
  expect tab.count(css(".trail, .drop")) == 0
  expect prompt(tab) == "Touch any spot to trace a raindrop, then pick a tool to catch it."
  pick(tab, "Berm")
  touch(tab, 21, 41)
  expect tab.count(css("#peg")) == 1
  wait(1s)
  drag(tab, 31, 41, 31, -9)
  expect tab.count(css("#peg")) == 0 and tags(tab).is_empty() and tab.is_disabled("Undo")
}

test "wherever a finger lifts, he gets just what was shown under it" {
  set_time_limit(240s)
  var dice = random.new(1)
  tab = open_with("Raindrop")
  touch(tab, 75, 45)
  for turn in 0..18 {
    tab.click(["Berm", "Ditch", "Trap"][turn % 3])
    (x, y) = (dice.float() * 100.0, dice.float() * 70.0)
    tab.finger_down(css("#map"), x, y)
    tab.finger_move(css("#map"), x + dice.float() * 80.0 - 40.0, dice.float() * 115.0 - 18.0)
    (shown, trail) = (plan_and_water(tab), strokes(tab, ".trail"))
    is_promised = prompt(tab).starts_with("Lift to add")
    tab.finger_up()
    expect prompt(tab).contains("added") == is_promised
    expect plan_and_water(tab) == shown and strokes(tab, ".trail") == trail
  }
}

test "a second finger doesn't disturb the first" {
  tab = open_with("Berm")
  tab.finger_down(css("#map"), 11, 41)
  tab.finger_down(css("#map"), 81, 21, finger: 2)
  tab.finger_move(css("#map"), 31, 41)
  tab.finger_move(css("#map"), 91, 21, finger: 2)
  tab.finger_up(finger: 2)
  tab.finger_up()
  expect strokes(tab, "#works .body") == [[Point(11, 41), Point(31, 41)]]
}

test "a wobbly tap sets a peg, and tapping it or changing tools pulls it out" {
  tab = open_with("Berm")
  drag(tab, 21, 41, 23, 43)
  expect tab.count(css("#peg")) == 1
  wait(500ms)
  if each(true, false) { touch(tab, 21, 43) } else { tab.click("Ditch") }
  expect tab.count(css("#peg")) == 0 and tags(tab).is_empty()
}

fn touch_part_of(tab: BrowserTab, selector: Str, across: F64, down: F64) {
  tap_pixel(tab, pixel_in(tab.bounding_box(css(selector)), across, down))
}

test "tapping a peg's flag pulls it out" {
  tab = open_with("Berm")
  touch(tab, 21, 41)
  wait(1s)
  touch_part_of(tab, "#peg path", 0.3, 0.2)
  expect tags(tab).is_empty() and tab.count(css("#peg")) == 0
}

test "any side of a peg pulls it out, even beside an end that a line would jump to" {
  set_time_limit(120s)
  tab = open_with("Ditch")
  drag(tab, 25, 41, 41, 41)
  for x in [20.5, 11.0] {
    for degrees in 0..360 by 45 {
      touch(tab, x, 41)
      wait(1s)
      angle = F64(degrees).to_radians()
      touch_part_of(tab, "#peg", 0.5 + 0.4 * angle.cos(), 0.5 + 0.4 * angle.sin())
      expect tags(tab) == ["D1"] and tab.count(css("#peg")) == 0
      wait(1s)
    }
  }
}

test "a tap next door to a trap digs none, and nor does one outside the fence" {
  tab = open_with("Trap")
  touch(tab, 21, 41)
  wait(500ms)
  touch(tab, 23, 41)
  expect prompt(tab) == "There’s one there already. Nothing was changed."
  touch(tab, -12, 15)
  expect prompt(tab) == "That’s outside the fence." and tags(tab).size == 1
}

test "a ditch that ends near a trap joins it, and the raindrop follows" {
  tab = open_with("Raindrop")
  touch(tab, 47, 63)
  tab.click("Trap")
  touch(tab, 27, 63)
  tab.click("Ditch")
  drag(tab, 49, 67, 30, 64)
  tab.click("Shower 10 mm")
  tab.click("Raindrop")
  expect strokes(tab, ".piece-ditch .body") == [[Point(27, 63), Point(49, 67)]]
  expect prompt(tab) == "This raindrop is held by Trap 1."
  expect strokes(tab, ".trail")[0].last() == Point(27, 63)
}
