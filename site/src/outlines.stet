// Traces the edges of regions on the grid, for contours, tints and ponds.
import ./geometry { Point }
import ./grid { Patch }

pub type Loop = List<Point>

// North, east, south and west.
const directions = [(0, -1), (1, 0), (0, 1), (-1, 0)]

// One side of a patch that's in the region.
type Edge { patch: Patch, side: Int }

pub fn around(is_inside: fn(Patch) -> Bool) -> List<Loop> {
  at_level(grid.all_patches.map(patch => if is_inside(patch) { 2 } else { 0 }), 1)
}

// The loops round all the patches whose value is at least `level`.
pub fn at_level(values: [Int], level: Int) -> List<Loop> {
  inside = values.map(value => value >= level)
  var loops = List<Loop>(), traced = Set<Edge>()
  for patch in grid.all_patches {
    // Every loop has a north side somewhere, so it's enough to start from those.
    if not inside[patch] or step_inside(inside, patch, 0) is not none { continue }
    var edge = Edge { patch, side: 0 }, points = List<Point>()
    while not traced.has(edge) {
      traced.add(edge)
      points.push(crossing(edge, values, level))
      edge = next_edge(inside, edge)
    }

    if not points.is_empty() { loops.push(points) }
  }

  loops
}

fn step(patch: Patch, side: Int) -> Patch? {
  (east, south) = directions[side]
  (column, row) = (grid.column_of(patch) + east, grid.row_of(patch) + south)
  if not (0 <= column < grid.columns and 0 <= row < grid.rows) { return none }
  grid.patch_at(column, row)
}

fn step_inside(inside: [Bool], patch: Patch, side: Int) -> Patch? {
  next = try step(patch, side)
  if inside[next] { next } else { none }
}

// Goes on clockwise, with the region on the right.
fn next_edge(inside: [Bool], edge: Edge) -> Edge {
  forward = (edge.side + 1) % 4
  ahead = step_inside(inside, edge.patch, forward) else return Edge { ..edge, side: forward }
  corner = step_inside(inside, ahead, edge.side) else return Edge { ..edge, patch: ahead }
  Edge { patch: corner, side: (edge.side + 3) % 4 }
}

// The point between the edge's two patches at which the value passes `level`.
fn crossing(edge: Edge, values: [Int], level: Int) -> Point {
  center = grid.center_of(edge.patch)
  outside = step(edge.patch, edge.side) else return center
  share = F64(values[edge.patch] - level) / F64(values[edge.patch] - values[outside])
  center.toward(grid.center_of(outside), share)
}

expect around(_ => false).is_empty()

expect around(patch => patch == grid.patch_at(1, 1))
  == [[Point(1, 0), Point(2, 1), Point(1, 2), Point(0, 1)]]

expect around(patch => patch != grid.patch_at(5, 5)).size == 2

test "a contour passes between patches in proportion to their heights" {
  slope = grid.all_patches.map(patch => 100 * grid.column_of(patch))
  expect at_level(slope, 525)[0].map(point => point.x).min() == 9.5
}
