// Writes the `d` of an SVG path.
import ./geometry { Point }
import ./outlines { Loop }

pub fn pair(point: Point) -> Text { "{point.x.to_fixed(2)},{point.y.to_fixed(2)}" }

pub fn straight(points: [Point]) -> Text { "M {points.map(pair).join(" L ")}" }

// A curve that starts and ends where the points do, and rounds off the corners between.
pub fn curve(points: [Point]) -> Text {
  var path = "M {pair(points[0])}"
  for i in 1..points.size - 1 { path.add(bend(points[i], points[i + 1])) }
  "{path} L {pair(points[points.size - 1])}"
}

pub fn shape(loops: [Loop]) -> Text { loops.map(closed_curve).join(" ") }

fn closed_curve(points: Loop) -> Text {
  var path = "M {pair(points[points.size - 1].toward(points[0], 0.5))}"
  for i, point in points { path.add(bend(point, points[(i + 1) % points.size])) }
  "{path} Z"
}

fn bend(corner: Point, next: Point) -> Text { " Q {pair(corner)} {pair(corner.toward(next, 0.5))}" }

expect curve([Point(0, 0), Point(2, 0), Point(2, 2)])
  == "M 0.00,0.00 Q 2.00,0.00 2.00,1.00 L 2.00,2.00"
