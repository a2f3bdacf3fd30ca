// Page tests of placing pieces, and of the slips that a gloved hand makes.
import test_tabs { css, wait }
import ./driving { covers, drag, open_with, prompt, strokes, tags, tint_at, touch }
import ./geometry { Point }
import ./snapshots { plan_and_water }

with test_tabs

test "a trap holds a steady rain, and spills a heavy one" {
  tab = open_with("Trap")
  touch(tab, 95, 63)
  expect prompt(tab) == "Trap 1 added: 6 × 6 m, 35 min."
  expect tab.texts(css("#digger")) == ["Digger 3 h 25 min left"]
  expect tags(tab) == ["T1 Spills"] and tint_at(tab, 75, 45) == "striped creek"
  expect covers(tab, ".ponds", 95, 63) and not covers(tab, ".ponds", 89, 63)

  // The trap takes 28.8 m³ of the creek's 39.5, which leaves the drain as the worst.
  expect tab.texts(css(".exit.to-creek, .exit.worst")) == ["Creek 10.7 m³", "Storm drain 35.5 m³"]
  expect tab.texts(css("#account dd")) == ["113.7 m³", "28.8 m³", "102.5 m³"]
  expect tab.is_visible("21% of the runoff is caught.")
  tab.click("Steady 20 mm")
  expect tags(tab) == ["T1 69%"] and tint_at(tab, 75, 45) == "held"
}

test "two taps lay the same line as a drag" {
  set_time_limit(120s)
  (tool, cost) = each(("Berm", "13 min"), ("Ditch", "26 min"))
  tab = open_with(tool)
  if each(true, false) {
    drag(tab, 15, 63, 41, 63)
  } else {
    touch(tab, 41, 63)
    expect tab.is_visible(css("#peg")) and tags(tab).is_empty()
    touch(tab, 15, 63)
  }

  expect prompt(tab) == "{tool} 1 added: 26 m, {cost}." and tab.count(css("#peg")) == 0
  expect strokes(tab, "#works .piece-{tool.lower_ascii()} .body")
    == [[Point(15, 63), Point(41, 63)]]
}

test "a piece across the haul road is refused, and nothing changes" {
  set_time_limit(120s)
  tab = open_with(each("Berm", "Ditch", "Trap"))
  drag(tab, 75, 65, 95, 55)
  (before, saved) = (plan_and_water(tab), tab.stored(:unsent, "layout"))
  tab.finger_down(css("#map"), 35, 55)
  tab.finger_move(css("#map"), 61, 55)
  expect tab.count(css("#draft.refused")) == 1 and plan_and_water(tab) == before
  tab.finger_up()
  expect prompt(tab) == "That would block the haul road. Nothing was changed."
  expect plan_and_water(tab) == before and tab.stored(:unsent, "layout") == saved
}

test "the digger runs out of time" {
  tab = open_with("Trap")
  for i in 0..7 { touch(tab, 11, F64(7 + 8 * i)) }
  expect prompt(tab) == "That takes 35 min, with only 30 min left. Nothing was changed."
  expect tags(tab).size == 6
}

test "the water follows a draft, which is dropped if the touch is cut off or slides off the map" {
  set_time_limit(120s)
  tab = open_with("Trap")
  before = plan_and_water(tab)
  tab.finger_down(css("#map"), 79, 51)
  expect prompt(tab) == "Lift to add this trap: 6 × 6 m, 35 min." and tint_at(tab, 75, 45) == "held"
  if each(true, false) {
    tab.cancel_touch()
  } else {
    tab.finger_move(css("#map"), 85, -9)
    tab.finger_up()
  }

  expect plan_and_water(tab) == before and tab.stored(:unsent, "layout") is none
}

test "a second finger doesn't disturb the first" {
  tab = open_with("Berm")
  tab.finger_down(css("#map"), 11, 41)
  tab.finger_down(css("#map"), 81, 21, finger: 2)
  tab.finger_move(css("#map"), 31, 41)
  tab.finger_move(css("#map"), 91, 21, finger: 2)
  tab.finger_up(finger: 2)
  tab.finger_up()
  expect strokes(tab, "#works .body") == [[Point(11, 41), Point(31, 41)]]
}

test "a wobbly tap sets a peg, and tapping it or changing tools pulls it out" {
  tab = open_with("Berm")
  drag(tab, 21, 41, 23, 43)
  expect tab.count(css("#peg")) == 1
  wait(500ms)
  if each(true, false) { touch(tab, 21, 43) } else { tab.click("Ditch") }
  expect tab.count(css("#peg")) == 0 and tags(tab).is_empty()
}

test "a tap next door to a trap digs none, and nor does one outside the fence" {
  tab = open_with("Trap")
  touch(tab, 21, 41)
  wait(500ms)
  touch(tab, 23, 41)
  expect prompt(tab) == "There’s one there already. Nothing was changed."
  touch(tab, -12, 15)
  expect prompt(tab) == "That’s outside the fence." and tags(tab).size == 1
}

test "a ditch that ends near a trap joins it, and the raindrop follows" {
  tab = open_with("Raindrop")
  touch(tab, 47, 63)
  tab.click("Trap")
  touch(tab, 27, 63)
  tab.click("Ditch")
  drag(tab, 49, 67, 30, 64)
  tab.click("Shower 10 mm")
  tab.click("Raindrop")
  expect strokes(tab, ".piece-ditch .body") == [[Point(27, 63), Point(49, 67)]]
  expect prompt(tab) == "This raindrop is held by Trap 1."
  expect strokes(tab, ".trail")[0].last() == Point(27, 63)
}

test "a berm's tag makes way for a trap at its middle" {
  tab = open_with("Berm")
  drag(tab, 7, 69, 49, 69)
  tab.click("Trap")
  touch(tab, 27, 67)
  boxes = tab.bounding_boxes(css(".tag"))
  expect not boxes[0].overlaps(boxes[1])
}
