// Plays sessions of taps, drags and scrolls all over the page, and bounces after each of them.
import random { Rng }
import test_tabs { BoundingBox, BrowserTab, css, open_tab, wait }
import ./driving { has_pixel, middle_of, pixel_of, press_pixel, slide_to_pixel, store_pieces }
import ./frame
import ./geometry { Point }
import ./samples { full_plan }
import ./snapshots { all_that_a_touch_can_change }

with test_tabs

// The middle of one of the buttons that he can reach.
fn any_button(tab: BrowserTab, edit dice: Rng, screen: BoundingBox) -> Point {
  layer = ["dialog.confirm", "dialog"].first_where(layer => tab.is_visible(css(layer))) else "main"
  middles = tab.bounding_boxes(css("{layer} button")).map(middle_of)
  in_sight = middles.filter(middle => has_pixel(screen, middle))
  in_sight[dice.below(in_sight.size)]
}

// Taps, drags or scrolls. Returns where the finger lifted, and how far off its bounce may be.
fn make_gesture(tab: BrowserTab, edit dice: Rng, screen: BoundingBox) -> (Point, F64) {
  (has_sheet, map) = (tab.is_visible(css("dialog")), tab.bounding_box(css("#map")))
  button = any_button(tab, edit dice, screen)
  ground = on_screen(pixel_of(tab, dice.float() * 100.0, dice.float() * 70.0), screen)
  (from, to) = match dice.below(6) {
    0 => (ground, ground)
    1 | 2 if has_sheet => (button, Point(button.x, dice.float() * screen.height))
    1 => (ground, button)
    2 => (ground, on_screen(pixel_of(tab, dice.float() * 130.0 - 15.0, 65), screen))
    else => (button, button)
  }

  press_pixel(tab, from)
  if to != from { slide_to_pixel(tab, to) }
  if to != from and not has_sheet and dice.below(4) == 0 { tab.press("escape") }
  tab.finger_up()
  is_on_map = not has_sheet and has_pixel(map, from) and has_pixel(map, to)
  (to, if is_on_map { 3.9 * map.width / frame.width } else { 39.0 })
}

fn on_screen(pixel: Point, screen: BoundingBox) -> Point {
  Point(pixel.x.clamp(1.0, screen.width - 1.0), pixel.y.clamp(1.0, screen.height - 1.0))
}

test "no bounce changes anything, whatever came before it and wherever it lands" {
  set_time_limit(240s)
  (width, height) = each((1024, 768), (1024, 600), (600, 960), (390, 844))
  screen = BoundingBox { x: 0.0, y: 0.0, width: F64(width), height: F64(height) }
  var dice = random.new(u32(width + height))
  tab = open_tab("/")
  tab.resize(width, height)
  store_pieces(tab, full_plan[2..6])
  for turn in 0..24 {
    // Chance alone would seldom open a sheet.
    if turn % 6 == 3 and not tab.is_visible(css("dialog")) {
      tab.click(["Job list", "Job list", "Help"][dice.below(3)])
      wait(1s)
    }

    (lifted, reach) = make_gesture(tab, edit dice, screen)
    before = all_that_a_touch_can_change(tab)
    angle = (dice.float() * 360.0).to_radians()
    stray = Point(angle.cos(), angle.sin()) * (reach * dice.float())
    wait(Duration.from_ms(dice.below(400)))
    press_pixel(tab, on_screen(lifted + stray, screen))
    wait(Duration.from_ms(dice.below(600)))
    tab.finger_up()
    expect all_that_a_touch_can_change(tab) == before
    if tab.is_visible(css(".rainfall")) { tab.click(css(".play")) }
    wait(600ms)
  }
}
