// The part of the world that the map shows, in meters: the site, and a margin for its neighbors.
// This is also where the window's pixels are turned into meters.
import page { Rect }
import ./geometry { Point }

pub const left = -19.0
pub const top = -3.0
pub const width = 138.0
pub const height = 87.0

pub fn percent_across(point: Point) -> F64 { (point.x - left) / width * 100.0 }
pub fn percent_down(point: Point) -> F64 { (point.y - top) / height * 100.0 }

pub fn shows(point: Point) -> Bool {
  left <= point.x <= left + width and top <= point.y <= top + height
}

// A place in the window, in pixels right and down.
pub data Pixel { x: F64 = 0.0, y: F64 = 0.0 }
pub Pixel is vector

pub fn Pixel.new(x: F64, y: F64) -> Pixel { Pixel { x, y } }
pub fn Pixel.distance_to(self, other: Pixel) -> F64 { (@x - other.x).hypot(@y - other.y) }

// Where the map is in the window.
pub fn map_box() -> Rect { page.rect("#map") else panic("the map is always drawn") }

pub fn point_under(map: Rect, pixel: Pixel) -> Point {
  (x, y) = (pixel.x - map.x, pixel.y - map.y)
  Point(left + x / map.width * width, top + y / map.height * height)
}

// One of the map's own events comes with the map's size, and is measured from its corner.
pub fn point_of(event: PointerEvent) -> Point {
  map = Rect { x: 0.0, y: 0.0, width: event.width, height: event.height }
  point_under(map, Pixel(event.x, event.y))
}
