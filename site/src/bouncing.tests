// Page tests that a glove's bounce does nothing, wherever it lands. The rule is in glove.stet.
import random { Rng }
import test_tabs { BoundingBox, BrowserTab, css, open_tab, wait }
import ./driving {
  Held, dig, drag, has_pixel, leaving, middle_of, open_tablet, open_with_four_traps, pixel_of,
  press_pixel, prompt, saved_layout, slide, slide_to_pixel, store_pieces, strokes, tap_middle_of,
  tap_pixel, touch,
}
import ./frame { Pixel }
import ./samples { four_traps, full_plan, layout_of, partly_dug, trap }
import ./snapshots { all_that_a_touch_can_change, plan_and_water }

with test_tabs

fn bounce_at(tab: BrowserTab, pixel: Pixel) {
  wait(150ms)
  tap_pixel(tab, pixel)
}

fn open_jobs(tab: BrowserTab) {
  tab.click("Job list")
  wait(1s)
}

test "the bounce of a tap that closes the job list removes and digs nothing" {
  set_time_limit(120s)
  tab = open_with_four_traps()
  (tool, pixel) = each(("Remove", Pixel(256, 487)), ("Trap", Pixel(208, 413)))
  tab.click(tool)
  open_jobs(tab)
  tap_pixel(tab, pixel)
  bounce_at(tab, pixel)
  expect tab.count(css("dialog")) == 0 and leaving(tab) == "28.8 m³"
  expect saved_layout(tab) == layout_of(four_traps)
}

test "a tap half a second after the one that closes the job list counts" {
  set_time_limit(120s)
  tab = open_with_four_traps()
  tab.click("Remove")
  open_jobs(tab)
  tap_pixel(tab, Pixel(256, 487))
  wait(500ms)
  tap_pixel(tab, Pixel(256, 487))
  expect saved_layout(tab) == layout_of(four_traps[..1] + four_traps[2..])
  expect leaving(tab) == "52.2 m³"
}

// Scrolls the job list, and returns where the finger lifted.
fn swipe_up(tab: BrowserTab, from: Pixel) -> Pixel {
  to = from - Pixel(0, 150)
  press_pixel(tab, from)
  slide_to_pixel(tab, to)
  wait(200ms)
  tab.finger_up()
  to
}

test "the bounce of a scroll removes and ticks nothing, and a second swipe scrolls further" {
  set_time_limit(120s)
  tab = open_tablet(:wide)
  store_pieces(tab, full_plan)
  open_jobs(tab)
  button = each("Remove Berm 1", "Dug: Berm 1")
  start = middle_of(tab.bounding_box(button))
  end = swipe_up(tab, start)
  scrolled = tab.bounding_box(button).y
  expect middle_of(tab.bounding_box(button)).y < start.y - 100.0
  if each(true, false) {
    bounce_at(tab, end)
    expect tab.bounding_box(button).y == scrolled
  } else {
    wait(150ms)
    bounce_at(tab, swipe_up(tab, end))
    expect tab.bounding_box(button).y < scrolled - 100.0
  }

  expect saved_layout(tab) == layout_of(full_plan)
  tab.click("Close")
  expect leaving(tab) == "11.1 m³"
}

test "the bounce of a berm that slides off the map onto Undo undoes nothing" {
  set_time_limit(120s)
  tab = open_with_four_traps()
  tab.click("Berm")
  undo = middle_of(tab.bounding_box("Undo"))
  press_pixel(tab, pixel_of(tab, 99, 51))
  slide_to_pixel(tab, undo)
  tab.finger_up()
  bounce_at(tab, undo)
  expect saved_layout(tab) == layout_of(four_traps)
}

test "the bounce of a new trap that Escape calls off digs nothing" {
  set_time_limit(120s)
  tab = open_with_four_traps()
  slide(tab, 75, 45, 81, 53)
  tab.press("escape")
  tab.finger_up()
  bounce_at(tab, pixel_of(tab, 81, 53))
  expect saved_layout(tab) == layout_of(four_traps)
}

test "the bounce of a move leaves the trap where it was dropped" {
  set_time_limit(120s)
  tab = open_tablet(each(Held.wide, :tall))
  dig(tab, [trap(75, 45)])
  drag(tab, 75, 45, 93, 61)
  bounce_at(tab, pixel_of(tab, 93, 61))
  expect prompt(tab) == "Trap 1 moved." and saved_layout(tab) == layout_of([trap(93, 61)])
}

test "the bounce of a move that's refused digs nothing, and leaves the reason in the strip" {
  set_time_limit(120s)
  tab = open_tablet(each(Held.wide, :tall))
  dig(tab, four_traps)
  left = four_traps[..1] + four_traps[2..]
  store_pieces(tab, left, is_heard: false)
  drag(tab, 27, 63, 33, 45)
  bounce_at(tab, pixel_of(tab, 33, 45))
  expect prompt(tab) == "Another tab has changed that trap. Nothing was changed."
  expect saved_layout(tab) == layout_of(left)
}

// Scrolls to one of the open list's buttons, taps it, and bounces on whatever is then in its place.
fn tap_and_bounce(tab: BrowserTab, button: Str) {
  tab.hover(button)
  pixel = middle_of(tab.bounding_box(button))
  tap_pixel(tab, pixel)
  bounce_at(tab, pixel)
}

test "a tick and its bounce tick one job" {
  set_time_limit(120s)
  tab = open_tablet(each(Held.wide, :tall))
  store_pieces(tab, full_plan)
  open_jobs(tab)
  tap_and_bounce(tab, "Dug: Trap 3")
  expect saved_layout(tab) == partly_dug(full_plan, [four_traps[2]])
}

test "the bounce of the tap that asks to clear the site doesn't answer" {
  set_time_limit(120s)
  tab = open_tablet(each(Held.wide, :tall))
  dig(tab, four_traps)
  tab.click("Job list")
  tap_and_bounce(tab, "Clear the site")
  expect saved_layout(tab) == layout_of(four_traps)
  expect tab.texts(css("dialog.confirm")) == ["Clear 4 pieces? Keep them Clear"]
}

test "a bounce on Undo does nothing, however long it stays down" {
  set_time_limit(120s)
  tab = open_with_four_traps()
  undo = middle_of(tab.bounding_box("Undo"))
  tap_pixel(tab, undo)
  wait(150ms)
  press_pixel(tab, undo)
  wait(each(300ms, 2s))
  tab.finger_up()
  expect saved_layout(tab) == layout_of(four_traps[..3]) and leaving(tab) == "50.3 m³"
}

test "a bounce doesn't start the time again" {
  set_time_limit(120s)
  tab = open_with_four_traps()
  for _ in 0..3 {
    tab.tap("Undo")
    wait(300ms)
  }

  expect saved_layout(tab) == layout_of(four_traps[..2]) and leaving(tab) == "79.1 m³"
}

test "a bounce that slides on the map is a new drag, and has a bounce of its own" {
  set_time_limit(120s)
  tab = open_with_four_traps()
  tab.click("Berm")
  drag(tab, 99, 51, 99, 69)
  wait(150ms)
  slide(tab, 99, 69, 65, 69)
  wait(500ms)
  tab.finger_up()
  bounce_at(tab, pixel_of(tab, 65, 69))
  expect prompt(tab) == "Berm 2 added: 34 m, 17 min." and tab.count(css("#peg")) == 0
}

test "a bounce doesn't push a sheet shut" {
  set_time_limit(120s)
  tab = open_with_four_traps()
  open_jobs(tab)
  start = Pixel(700, 200)
  is_bounce = each(true, false)
  tap_pixel(tab, start)
  wait(if is_bounce { 150ms } else { 500ms })
  press_pixel(tab, start)
  slide_to_pixel(tab, start + Pixel(310, 0))
  tab.finger_up()
  wait(1s)
  expect tab.is_visible(css("#job-list")) == is_bounce
}

test "a bounce that strays off a sheet doesn't close it, but a tap from over 40 pixels does" {
  set_time_limit(120s)
  tab = open_tablet(:wide)
  open_jobs(tab)
  inside = Pixel(tab.bounding_box(css("#job-list")).x + 10.0, 400)
  away = each(39.0, 41.0)
  tap_pixel(tab, inside)
  bounce_at(tab, inside - Pixel(away, 0))
  expect tab.is_visible(css("#job-list")) == (away < 40.0)
}

test "between two touches on the map, the distance is 4 m, on a large screen or a small one" {
  set_time_limit(120s)
  tab = open_tablet(:wide)
  (width, height) = each((1024, 768), (2400, 1600))
  tab.resize(width, height)
  away = each(3.8, 4.2)
  touch(tab, 21, 41)
  first = strokes(tab, ".trail")
  bounce_at(tab, pixel_of(tab, 21.0 + away, 41))
  expect (strokes(tab, ".trail") == first) == (away < 4.0)
}

test "a bounce comes within 0.4 seconds, and the mouse's click isn't one" {
  set_time_limit(120s)
  tab = open_tablet(:wide)
  (pause, is_mouse) = each((390ms, false), (410ms, false), (150ms, true))
  tab.tap("Watch it rain")
  wait(pause)
  if is_mouse { tab.click(css(".play")) } else { tab.tap(css(".play")) }
  expect tab.is_visible("Skip") == (pause == 390ms)
}

test "two fingers that lift together each have a bounce" {
  set_time_limit(120s)
  tab = open_with_four_traps()
  (undo, storm) = (middle_of(tab.bounding_box("Undo")), middle_of(tab.bounding_box("Shower 10 mm")))
  tab.finger_down(css("html"), undo.x, undo.y)
  tab.finger_down(css("html"), storm.x, storm.y, finger: 2)
  tab.finger_up()
  tab.finger_up(finger: 2)
  before = plan_and_water(tab)
  for pixel in [undo, storm] { bounce_at(tab, pixel) }
  expect plan_and_water(tab) == before
}

test "a glove that bounces on every tap does just what a steady hand does" {
  set_time_limit(240s)
  var dice = random.new(1)
  (steady, gloved) = (open_tab("/"), open_tab("/", browser: "another tablet"))
  for tool in ["Berm", "Ditch", "Trap", "Raindrop", "Remove"] {
    steady.click(tool)
    gloved.click(tool)
    for _ in 0..4 {
      // In this corner, the pieces often meet each other or the road.
      (x, y) = (32.0 + dice.float() * 24.0, 48.0 + dice.float() * 16.0)
      touch(steady, x, y)
      touch(gloved, x, y)
      wait(Duration.from_ms(dice.below(200)))
      touch(gloved, x, y)
      expect all_that_a_touch_can_change(gloved) == all_that_a_touch_can_change(steady)
      wait(500ms)
    }
  }
}

test "whichever button is tapped, its bounce doesn't change the layout" {
  set_time_limit(120s)
  tab = open_tablet(:tall)
  dig(tab, four_traps[..2])
  way_in: List<Text> = each([], ["Job list"])
  for button in way_in { tab.click(button) }
  wait(1s)
  buttons = tab.bounding_boxes(css(if way_in.is_empty() { "button" } else { "dialog button" }))
  button = buttons[each(0..buttons.size)]
  tap_middle_of(tab, button)
  after_tap = tab.stored(:unsent, "layout")
  for pause in [20ms, 130ms, 200ms] {
    wait(pause)
    tap_middle_of(tab, button)
    expect tab.stored(:unsent, "layout") == after_tap
  }
}

// The middle of one of the buttons that he can reach.
fn any_button(tab: BrowserTab, edit dice: Rng, screen: BoundingBox) -> Pixel {
  layer = ["dialog.confirm", "dialog"].first_where(layer => tab.is_visible(css(layer))) else "main"
  middles = tab.bounding_boxes(css("{layer} button")).map(middle_of)
  in_sight = middles.filter(middle => has_pixel(screen, middle))
  in_sight[dice.below(in_sight.size)]
}

// Taps, drags or scrolls. Returns where the finger lifted, and how far off its bounce may be.
fn make_gesture(tab: BrowserTab, edit dice: Rng, screen: BoundingBox) -> (Pixel, F64) {
  (has_sheet, map) = (tab.is_visible(css("dialog")), tab.bounding_box(css("#map")))
  button = any_button(tab, edit dice, screen)
  ground = on_screen(pixel_of(tab, dice.float() * 100.0, dice.float() * 70.0), screen)
  (from, to) = match dice.below(6) {
    0 => (ground, ground)
    1 | 2 if has_sheet => (button, Pixel(button.x, dice.float() * screen.height))
    1 => (ground, button)
    2 => (ground, on_screen(pixel_of(tab, dice.float() * 130.0 - 15.0, 65), screen))
    else => (button, button)
  }

  press_pixel(tab, from)
  if to != from { slide_to_pixel(tab, to) }
  if to != from and not has_sheet and dice.below(4) == 0 { tab.press("escape") }
  tab.finger_up()
  is_on_map = not has_sheet and has_pixel(map, from) and has_pixel(map, to)
  (to, if is_on_map { 3.9 * map.width / frame.width } else { 39.0 })
}

fn on_screen(pixel: Pixel, screen: BoundingBox) -> Pixel {
  Pixel(pixel.x.clamp(1.0, screen.width - 1.0), pixel.y.clamp(1.0, screen.height - 1.0))
}

test "no bounce changes anything, whatever came before it and wherever it lands" {
  set_time_limit(240s)
  (width, height) = each((1024, 768), (1024, 600), (600, 960), (390, 844))
  screen = BoundingBox { x: 0.0, y: 0.0, width: F64(width), height: F64(height) }
  var dice = random.new(u32(width + height))
  tab = open_tab("/")
  tab.resize(width, height)
  store_pieces(tab, full_plan[2..6])
  for turn in 0..24 {
    // Chance alone would seldom open a sheet.
    if turn % 6 == 3 and not tab.is_visible(css("dialog")) {
      tab.click(["Job list", "Job list", "Help"][dice.below(3)])
      wait(1s)
    }

    (lifted, reach) = make_gesture(tab, edit dice, screen)
    before = all_that_a_touch_can_change(tab)
    angle = (dice.float() * 360.0).to_radians()
    stray = Pixel(angle.cos(), angle.sin()) * (reach * dice.float())
    wait(Duration.from_ms(dice.below(400)))
    press_pixel(tab, on_screen(lifted + stray, screen))
    wait(Duration.from_ms(dice.below(600)))
    tab.finger_up()
    expect all_that_a_touch_can_change(tab) == before
    if tab.is_visible(css(".rainfall")) { tab.click(css(".play")) }
    wait(600ms)
  }
}
