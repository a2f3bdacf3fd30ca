// A place on the map, in meters east and south of the site's north-west corner, or a step
// between two such places. A place in the window is a frame.Pixel.
pub data Point { x: F64 = 0.0, y: F64 = 0.0 }
pub Point is vector

pub fn Point.new(x: F64, y: F64) -> Point { Point { x, y } }

pub fn Point.distance_to(self, other: Point) -> F64 { (@x - other.x).hypot(@y - other.y) }

// The point that's `share` of the way from this one to `other`.
pub fn Point.toward(self, other: Point, share: F64) -> Point { self + (other - self) * share }

// Where a point lies beside a line: how far `along` it from its start, and how far `away` from it.
pub data Offset { along: F64, away: F64 }

// Measures from the nearest part of the line that joins these corners.
pub fn Point.offset_from(self, corners: [Point]) -> Offset {
  var nearest = Offset { along: 0.0, away: @distance_to(corners[0]) }, passed = 0.0
  for i in 1..corners.size {
    (from, to) = (corners[i - 1], corners[i])
    foot = @nearest_between(from, to)
    away = @distance_to(foot)
    if away < nearest.away {
      nearest = Offset { along: passed + from.distance_to(foot), away }
    }

    passed += from.distance_to(to)
  }

  nearest
}

pub fn Point.nearest_between(self, from: Point, to: Point) -> Point {
  if from == to { return from }
  (line, reach) = (to - from, self - from)
  share = (reach.x * line.x + reach.y * line.y) / (line.x * line.x + line.y * line.y)
  from.toward(to, share.clamp(0.0, 1.0))
}

test "a point is measured from the nearest part of a bent line" {
  bend = [Point(0, 0), Point(8, 0), Point(8, 8)]
  expect Point(4, 1).offset_from(bend) == Offset { along: 4.0, away: 1.0 }
  expect Point(10, 4).offset_from(bend) == Offset { along: 12.0, away: 2.0 }
  expect Point(-3, -4).offset_from(bend) == Offset { along: 0.0, away: 5.0 }
}
