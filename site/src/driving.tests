// Ways for page tests to work the map, and to read back what it draws.
import json
import test_tabs { BoundingBox, BrowserTab, css, open_tab, wait }
import ./frame { Pixel }
import ./geometry { Point }
import ./layout { Layout }
import ./pieces { Piece }
import ./samples { four_traps }
import ./terrain { Exit }

fn read_point(word: Str) -> Point? {
  (x, some(y)) = word.cut(',') else return none
  Point(try x.to_float(), try y.to_float())
}

// The points of a path, with a list for each stroke of the pen.
pub fn strokes(tab: BrowserTab, selector: Str) -> List<List<Point>> {
  path = tab.attribute(css(selector), "d") else panic("that isn't a path")
  path.split('M').list()[1..].map(stroke => stroke.split(' ').list().filter_map(read_point))
}

// A point is inside a shape if a line going east from it crosses the outline an odd number of
// times.
pub fn covers(tab: BrowserTab, selector: Str, x: F64, y: F64) -> Bool {
  var is_inside = false
  for points in strokes(tab, selector) {
    for i in 1..points.size {
      (a, b) = (points[i - 1], points[i])
      if (a.y > y) != (b.y > y) and x < a.x + (y - a.y) / (b.y - a.y) * (b.x - a.x) {
        is_inside = not is_inside
      }
    }
  }

  is_inside
}

// Names all the tints that are drawn over a point, which should be just one.
pub fn tint_at(tab: BrowserTab, x: F64, y: F64) -> Text {
  var names = List<Text>()
  if covers(tab, ".tint.held", x, y) { names.push("held") }
  for exit in Exit.all {
    if covers(tab, ".to-{exit.name} .tint.escapes", x, y) { names.push(exit.name) }
    if covers(tab, ".to-{exit.name} .tint.spills", x, y) { names.push("striped {exit.name}") }
  }

  names.join(" and ")
}

pub fn touch(tab: BrowserTab, x: F64, y: F64) {
  tab.finger_down(css("#map"), x, y)
  tab.finger_up()
}

pub fn touch_center_of(tab: BrowserTab, piece: Piece) {
  [from, to] = piece.line()
  center = from.toward(to, 0.5)
  touch(tab, center.x, center.y)
}

// The layer that's on top, and where one of the window's pixels is in it.
fn in_top_layer(tab: BrowserTab, pixel: Pixel) -> (Text, Pixel) {
  layer =
    css(["dialog.confirm", "dialog"].first_where(layer => tab.is_visible(css(layer))) else "html")
  corner = tab.bounding_box(layer)
  (layer, pixel - Pixel(corner.x, corner.y))
}

// These three go by the window's pixels, whatever is there by now.
pub fn press_pixel(tab: BrowserTab, pixel: Pixel) {
  (layer, at) = in_top_layer(tab, pixel)
  tab.finger_down(layer, at.x, at.y)
}

pub fn slide_to_pixel(tab: BrowserTab, pixel: Pixel) {
  (layer, at) = in_top_layer(tab, pixel)
  tab.finger_move(layer, at.x, at.y)
}

pub fn tap_pixel(tab: BrowserTab, pixel: Pixel) {
  press_pixel(tab, pixel)
  tab.finger_up()
}

// The pixel that's this share of the way across a box, and down it.
pub fn pixel_in(box: BoundingBox, across: F64, down: F64) -> Pixel {
  Pixel(box.x + box.width * across, box.y + box.height * down)
}

pub fn middle_of(box: BoundingBox) -> Pixel { pixel_in(box, 0.5, 0.5) }

pub fn has_pixel(box: BoundingBox, pixel: Pixel) -> Bool {
  0.0 <= pixel.x - box.x <= box.width and 0.0 <= pixel.y - box.y <= box.height
}

pub fn tap_middle_of(tab: BrowserTab, box: BoundingBox) { tap_pixel(tab, middle_of(box)) }

pub type Pointer = mouse | finger

// These do the same with a finger or with the mouse's button.
pub fn Pointer.press(self, tab: BrowserTab, pixel: Pixel) {
  if self == :finger { return press_pixel(tab, pixel) }
  @slide_to(tab, pixel)
  tab.pointer_down()
}

pub fn Pointer.slide_to(self, tab: BrowserTab, pixel: Pixel) {
  if self == :finger { return slide_to_pixel(tab, pixel) }
  (layer, at) = in_top_layer(tab, pixel)
  tab.point_at(layer, at.x, at.y)
}

pub fn Pointer.lift(self, tab: BrowserTab) {
  if self == :finger { tab.finger_up() } else { tab.pointer_up() }
}

pub fn Pointer.drag(self, tab: BrowserTab, from: Pixel, to: Pixel) {
  @press(tab, from)
  @slide_to(tab, to)
  @lift(tab)
}

pub fn Pointer.tap(self, tab: BrowserTab, pixel: Pixel) {
  @press(tab, pixel)
  @lift(tab)
}

pub fn Pointer.tap_on(self, tab: BrowserTab, target: Str) {
  if self == :finger { tab.tap(target) } else { tab.click(target) }
}

// The pixel that shows a place on the map.
pub fn pixel_of(tab: BrowserTab, x: F64, y: F64) -> Pixel {
  map = tab.bounding_box(css("#map"))
  Pixel(
    map.x + (x - frame.left) / frame.width * map.width,
    map.y + (y - frame.top) / frame.height * map.height,
  )
}

// The place on the map that a pixel shows.
pub fn point_under(tab: BrowserTab, pixel: Pixel) -> Point {
  corner = pixel_of(tab, 0, 0)
  meters_per_pixel = 1.0 / corner.distance_to(pixel_of(tab, 1, 0))
  Point(pixel.x - corner.x, pixel.y - corner.y) * meters_per_pixel
}

pub fn prompt(tab: BrowserTab) -> Text { tab.texts(css("#prompt")).join("") }

// The finger stays down.
pub fn slide(tab: BrowserTab, x1: F64, y1: F64, x2: F64, y2: F64) {
  tab.finger_down(css("#map"), x1, y1)
  tab.finger_move(css("#map"), x2, y2)
}

pub fn drag(tab: BrowserTab, x1: F64, y1: F64, x2: F64, y2: F64) {
  slide(tab, x1, y1, x2, y2)
  tab.finger_up()
}

pub fn tags(tab: BrowserTab) -> List<Text> { tab.texts(css(".tag")) }

pub fn open_with(tool: Str) -> BrowserTab {
  tab = open_tab("/")
  tab.click(tool)
  tab
}

pub table Held | width: Int | height: Int {
  wide         | 1024       | 768
  tall         | 768        | 1024
}

pub fn open_tablet(held: Held) -> BrowserTab {
  tab = open_tab("/")
  tab.resize(held.width, held.height)
  tab
}

// Reaching for a tool takes a moment, so his next touch isn't a bounce of the last.
pub fn pick(tab: BrowserTab, tool: Str) {
  wait(500ms)
  tab.click(tool)
}

pub fn dig(tab: BrowserTab, traps: [Piece]) {
  pick(tab, "Trap")
  for piece in traps { touch_center_of(tab, piece) }
  wait(500ms)
}

pub fn open_with_four_traps() -> BrowserTab {
  tab = open_tablet(:wide)
  dig(tab, four_traps)
  tab
}

pub fn leaving(tab: BrowserTab) -> Text { tab.texts(css("#account dd"))[2] }

// The page hears of this as it would of another tab's save, unless it's asleep.
pub fn store_pieces(tab: BrowserTab, wanted: [Piece], dug: [Piece] = [], is_heard: Bool = true) {
  tab.store(:unsent, "layout", json.encode(samples.partly_dug(wanted, dug)), is_heard: is_heard)
}

pub fn saved_layout(tab: BrowserTab) -> Layout? {
  json.try_decode<Layout>(try tab.stored(:unsent, "layout"))
}

pub fn store_berms(tab: BrowserTab, count: Int) {
  store_pieces(tab, List.filled_by(count, i => samples.berm(1, F64(1 + 2 * i), 5, F64(1 + 2 * i))))
}

// Ticks a job, or takes its tick back, and returns to the map.
pub fn tick(tab: BrowserTab, name: Str) {
  for button in ["Job list", "Dug: {name}", "Close"] { tab.click(button) }
}

// Each row of the open job list, like "Trap 1, 35 min, 102.5 m³". A dug job has just its name.
pub fn listed(tab: BrowserTab) -> List<Text> {
  var rows = List<Text>()
  for text in tab.texts(css("#jobs h3, #jobs .stop > *")) {
    (name, size) = text.cut(':')
    if size is none { rows[rows.size - 1].add(", {text}") } else { rows.push(name) }
  }

  rows
}
