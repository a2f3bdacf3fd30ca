// The made-up site before any digging: a hill with gullies toward its four neighbors, and a
// haul road up its south ridge.
import ./geometry { Point }
import ./grid { Patch }

// The places where water can leave the site, with the most sensitive first.
pub table Exit | label: Str    | phrase: Str {
  creek        | "Creek"       | "the creek"
  wetland      | "Wetland"     | "the wetland"
  drain        | "Storm drain" | "the storm drain"
  gardens      | "Gardens"     | "the gardens next door"
}

// The road's center line, from the gate to the top of the hill.
pub const road: List<Point> = [
  Point(56, 74), Point(57, 58), Point(55, 46), Point(49, 34), Point(47, 22),
]

// This takes in the shoulders. It's measured to a patch's middle, so a piece can reach onto them.
pub const road_half_width = 4.0

// This much of the road lies wholly on its patches, so it's always clear.
pub const lane_width = 5.0

// Each gully is a line from its mouth up to its head.
const gullies: List<List<Point>> = [
  [Point(102, 67), Point(92, 59), Point(80, 52), Point(70, 40), Point(60, 33)],
  [Point(102, 67), Point(92, 59), Point(78, 59), Point(66, 61)],
  [Point(124, 6), Point(92, 13), Point(78, 11), Point(64, 14)],
  [Point(21, 86), Point(27, 62), Point(32, 53), Point(33, 49)],
  [Point(-18, 30), Point(6, 26), Point(17, 19), Point(30, 15)],
]

const stockpile = Point(87, 28)

// The height of each patch, in millimeters.
pub const natural_ground: List<Int> = grid.all_patches.map(patch => {
  (height_at(grid.center_of(patch)) * 1000.0).round().to_int_clamped()
})

// The build checks this for each patch, since a proof can't follow the floats that measure it.
type RoadPatches = List<Bool>
  where it.size == grid.patch_count
    and every patch in 0..grid.patch_count { it[patch] == is_within_4_meters_of_road(patch) }

const road_patches: RoadPatches = grid.all_patches.map(patch => {
  grid.center_of(patch).offset_from(road).away <= road_half_width
})

pub fn is_road(patch: Patch) -> Bool {
  claim result == is_within_4_meters_of_road(patch)

  road_patches[patch]
}

// This measures from a patch's middle to the center line again, for the claims. It uses whole
// numbers, so nothing is rounded, and it mustn't share code with `road_patches`.
pub fn is_within_4_meters_of_road(patch: Patch) -> Bool {
  (x, y) = (2 * grid.column_of(patch) - 1, 2 * grid.row_of(patch) - 1)
  road_legs.any(leg => leg.is_within(4, x, y))
}

// A straight part of the center line, which starts at (x, y) and runs so far east and south.
data Leg { x: Int, y: Int, east: Int, south: Int }

const road_legs: List<Leg> = List.filled_by(road.size - 1, i => {
  (start, run) = (road[i], road[i + 1] - road[i])
  Leg { x: whole(start.x), y: whole(start.y), east: whole(run.x), south: whole(run.y) }
})

fn whole(meters: F64) -> Int {
  require meters == meters.round()

  meters.to_int() else panic("the road is near the site")
}

fn Leg.is_within(self, reach: Int, x: Int, y: Int) -> Bool {
  (east, south) = (x - @x, y - @y)
  (along, aside) = (east * @east + south * @south, east * @south - south * @east)
  length_squared = @east * @east + @south * @south
  if along <= 0 { return east * east + south * south <= reach * reach }
  if along < length_squared { return aside * aside <= reach * reach * length_squared }
  (east - @east) * (east - @east) + (south - @south) * (south - @south) <= reach * reach
}

// What lies beyond the fence on this patch's side of the site.
pub fn exit_beside(patch: Patch) -> Exit {
  Point { x, y } = grid.center_of(patch)
  if x > 80.0 and y > 30.0 { return :creek }
  if y > 56.0 { return :drain }
  if x > 48.0 { :wetland } else { :gardens }
}

// The road is graded to fall all the way to the gate, so that no pond can ever cover it. Its crown
// sheds rain to both sides.
fn height_at(point: Point) -> F64 {
  away = point.offset_from(road).away
  graded = 45.8 - 0.045 * point.y - 0.04 * away - 0.01 * (point.x - 52.0)
  blend = ((away - road_half_width) / 14.0).clamp(0.0, 1.0)
  graded + (hillside_at(point) - graded) * blend * blend * (3.0 - 2.0 * blend)
}

// The ground rises away from each gully. A soft minimum rounds the ridges where those slopes meet,
// and a little bending keeps the contours from looking ruled.
fn hillside_at(point: Point) -> F64 {
  softness = 0.3
  bent = point + Point((point.y / 6.5).sin(), (point.x / 7.5).cos()) * 1.6
  var weight = 0.0
  for gully in gullies {
    offset = bent.offset_from(gully)
    weight += (-(0.05 * offset.along + 0.085 * offset.away.hypot(2.0)) / softness).exp()
  }

  heap = 1.1 * (-(point.distance_to(stockpile) / 7.0).powi(2)).exp()
  40.0 - softness * weight.ln() + heap
}

test "the road falls all the way to the gate" {
  for patch in grid.site_patches.filter(is_road) {
    expect grid.neighbors(patch)
      .any(next => is_road(next) and natural_ground[next] < natural_ground[patch])
  }
}

test "a lane 5 m wide lies wholly on the road's patches, from the gate to the top" {
  for i in 1..road.size {
    for step in 0..=100 {
      for degrees in 0..360 by 10 {
        angle = F64(degrees).to_radians()
        edge = road[i - 1].toward(road[i], F64(step) / 100.0)
          + Point(angle.cos(), angle.sin()) * (lane_width / 2.0)
        expect edge.y > grid.site_height or is_road(grid.Spot.nearest(edge).patch())
      }
    }
  }
}
