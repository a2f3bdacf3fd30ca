// Page tests that a glove's bounce does nothing, wherever it lands.
import test_tabs { BrowserTab, css, wait }
import ./driving { drag, leaving, middle_of, open_tablet, open_with_four_traps, pixel_of, press_pixel, prompt, saved_layout, slide, slide_to_pixel, store_pieces, strokes, tap_pixel, touch }
import ./geometry { Point }
import ./samples { four_traps, full_plan, layout_of }
import ./snapshots { plan_and_water }

with test_tabs

fn bounce_at(tab: BrowserTab, pixel: Point) {
  wait(150ms)
  tap_pixel(tab, pixel)
}

fn open_jobs(tab: BrowserTab) {
  tab.click("Job list")
  wait(1s)
}

test "the bounce of a tap that closes the job list removes and digs nothing" {
  set_time_limit(120s)
  tab = open_with_four_traps()
  (tool, pixel) = each(("Remove", Point(256, 487)), ("Trap", Point(208, 413)))
  tab.click(tool)
  open_jobs(tab)
  tap_pixel(tab, pixel)
  bounce_at(tab, pixel)
  expect tab.count(css("dialog")) == 0 and leaving(tab) == "28.8 m³"
  expect saved_layout(tab) == layout_of(four_traps)
}

test "a tap half a second after the one that closes the job list counts" {
  set_time_limit(120s)
  tab = open_with_four_traps()
  tab.click("Remove")
  open_jobs(tab)
  tap_pixel(tab, Point(256, 487))
  wait(500ms)
  tap_pixel(tab, Point(256, 487))
  expect saved_layout(tab) == layout_of(four_traps[..1] + four_traps[2..])
  expect leaving(tab) == "52.2 m³"
}

// Scrolls the job list, and returns where the finger lifted.
fn swipe_up(tab: BrowserTab, from: Point) -> Point {
  to = from - Point(0, 150)
  press_pixel(tab, from)
  slide_to_pixel(tab, to)
  wait(200ms)
  tab.finger_up()
  to
}

test "the bounce of a scroll removes and ticks nothing, and a second swipe scrolls further" {
  set_time_limit(120s)
  tab = open_tablet(:wide)
  store_pieces(tab, full_plan)
  open_jobs(tab)
  button = each("Remove Berm 1", "Dug: Berm 1")
  start = middle_of(tab.bounding_box(button))
  end = swipe_up(tab, start)
  scrolled = tab.bounding_box(button).y
  expect middle_of(tab.bounding_box(button)).y < start.y - 100.0
  if each(true, false) {
    bounce_at(tab, end)
    expect tab.bounding_box(button).y == scrolled
  } else {
    wait(150ms)
    bounce_at(tab, swipe_up(tab, end))
    expect tab.bounding_box(button).y < scrolled - 100.0
  }

  expect saved_layout(tab) == layout_of(full_plan)
  tab.click("Close")
  expect leaving(tab) == "11.1 m³"
}

test "the bounce of a berm that slides off the map onto Undo undoes nothing" {
  set_time_limit(120s)
  tab = open_with_four_traps()
  tab.click("Berm")
  undo = middle_of(tab.bounding_box("Undo"))
  press_pixel(tab, pixel_of(tab, 99, 51))
  slide_to_pixel(tab, undo)
  tab.finger_up()
  bounce_at(tab, undo)
  expect saved_layout(tab) == layout_of(four_traps)
}

test "the bounce of a new trap that Escape calls off digs nothing" {
  set_time_limit(120s)
  tab = open_with_four_traps()
  slide(tab, 75, 45, 81, 53)
  tab.press("escape")
  tab.finger_up()
  bounce_at(tab, pixel_of(tab, 81, 53))
  expect saved_layout(tab) == layout_of(four_traps)
}

test "a bounce on Undo does nothing, however long it stays down" {
  set_time_limit(120s)
  tab = open_with_four_traps()
  undo = middle_of(tab.bounding_box("Undo"))
  tap_pixel(tab, undo)
  wait(150ms)
  press_pixel(tab, undo)
  wait(each(300ms, 2s))
  tab.finger_up()
  expect saved_layout(tab) == layout_of(four_traps[..3]) and leaving(tab) == "50.3 m³"
}

test "a bounce doesn't start the time again" {
  set_time_limit(120s)
  tab = open_with_four_traps()
  for _ in 0..3 {
    tab.tap("Undo")
    wait(300ms)
  }

  expect saved_layout(tab) == layout_of(four_traps[..2]) and leaving(tab) == "79.1 m³"
}

test "a bounce that slides on the map is a new drag, and has a bounce of its own" {
  set_time_limit(120s)
  tab = open_with_four_traps()
  tab.click("Berm")
  drag(tab, 99, 51, 99, 69)
  wait(150ms)
  slide(tab, 99, 69, 65, 69)
  wait(500ms)
  tab.finger_up()
  bounce_at(tab, pixel_of(tab, 65, 69))
  expect prompt(tab) == "Berm 2 added: 34 m, 17 min." and tab.count(css("#peg")) == 0
}

test "a bounce doesn't push a sheet shut" {
  set_time_limit(120s)
  tab = open_with_four_traps()
  open_jobs(tab)
  start = Point(700, 200)
  is_bounce = each(true, false)
  tap_pixel(tab, start)
  wait(if is_bounce { 150ms } else { 500ms })
  press_pixel(tab, start)
  slide_to_pixel(tab, start + Point(310, 0))
  tab.finger_up()
  wait(1s)
  expect tab.is_visible(css("#job-list")) == is_bounce
}

test "a bounce that strays off a sheet doesn't close it, but a tap from over 40 pixels does" {
  set_time_limit(120s)
  tab = open_tablet(:wide)
  open_jobs(tab)
  inside = Point(tab.bounding_box(css("#job-list")).x + 10.0, 400)
  away = each(39.0, 41.0)
  tap_pixel(tab, inside)
  bounce_at(tab, inside - Point(away, 0))
  expect tab.is_visible(css("#job-list")) == (away < 40.0)
}

test "between two touches on the map, the distance is 4 m, on a large screen or a small one" {
  set_time_limit(120s)
  tab = open_tablet(:wide)
  (width, height) = each((1024, 768), (2400, 1600))
  tab.resize(width, height)
  away = each(3.8, 4.2)
  touch(tab, 21, 41)
  first = strokes(tab, ".trail")
  bounce_at(tab, pixel_of(tab, 21.0 + away, 41))
  expect (strokes(tab, ".trail") == first) == (away < 4.0)
}

test "a bounce comes within 0.4 seconds, and the mouse's click isn't one" {
  set_time_limit(120s)
  tab = open_tablet(:wide)
  (pause, is_mouse) = each((390ms, false), (410ms, false), (150ms, true))
  tab.tap("Watch it rain")
  wait(pause)
  if is_mouse { tab.click(css(".play")) } else { tab.tap(css(".play")) }
  expect tab.is_visible("Skip") == (pause == 390ms)
}

test "two fingers that lift together each have a bounce" {
  set_time_limit(120s)
  tab = open_with_four_traps()
  (undo, storm) = (middle_of(tab.bounding_box("Undo")), middle_of(tab.bounding_box("Shower 10 mm")))
  tab.finger_down(css("html"), undo.x, undo.y)
  tab.finger_down(css("html"), storm.x, storm.y, finger: 2)
  tab.finger_up()
  tab.finger_up(finger: 2)
  before = plan_and_water(tab)
  for pixel in [undo, storm] { bounce_at(tab, pixel) }
  expect plan_and_water(tab) == before
}
