// The part of the world that the map shows, in meters: the site, and a margin for its neighbors.
import page { Rect }
import ./geometry { Point }

pub const left = -19.0
pub const top = -3.0
pub const width = 138.0
pub const height = 87.0

pub fn percent_across(point: Point) -> F64 { (point.x - left) / width * 100.0 }
pub fn percent_down(point: Point) -> F64 { (point.y - top) / height * 100.0 }

pub fn point_of(event: PointerEvent) -> Point {
  Point(left + event.x / event.width * width, top + event.y / event.height * height)
}

// The same for one of the window's pixels, given where the map is in the window.
pub fn point_under(map: Rect, pixel: Point) -> Point {
  (x, y) = (pixel.x - map.x, pixel.y - map.y)
  Point(left + x / map.width * width, top + y / map.height * height)
}

pub fn shows(point: Point) -> Bool {
  left <= point.x <= left + width and top <= point.y <= top + height
}
