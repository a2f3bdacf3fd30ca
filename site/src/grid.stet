// The site is cut into square patches. One more ring of them lies just outside the fence, and
// water that gets there has escaped.
import json { Json }
import ./geometry { Point }

pub const patch_meters = 2
pub const patch_area = patch_meters * patch_meters

pub const site_columns = 50
pub const site_rows = 35
pub const site_width = F64(site_columns * patch_meters)
pub const site_height = F64(site_rows * patch_meters)

pub const columns = site_columns + 2
pub const rows = site_rows + 2
pub const patch_count = columns * rows

// Patches are numbered row by row, so that a list can hold a value for each.
pub type Patch = Int where 0 <= it < patch_count

pub type SiteColumn = Int where 1 <= it <= site_columns
pub type SiteRow = Int where 1 <= it <= site_rows

// A patch that's inside the fence.
pub data Spot { column: SiteColumn, row: SiteRow }
pub Spot is Json

pub const all_patches: List<Patch> = List.filled_by(patch_count, patch => patch)
pub const site_patches: List<Patch> = all_patches.filter(is_on_site)

pub fn patch_at(column: Int, row: Int) -> Patch { row * columns + column }
pub fn column_of(patch: Patch) -> Int { patch % columns }
pub fn row_of(patch: Patch) -> Int { patch / columns }

pub fn is_on_site(patch: Patch) -> Bool {
  1 <= column_of(patch) <= site_columns and 1 <= row_of(patch) <= site_rows
}

pub fn center_of(patch: Patch) -> Point {
  Point(F64(column_of(patch)) - 0.5, F64(row_of(patch)) - 0.5) * F64(patch_meters)
}

// Whether a patch is one of the nine that make a square around `center`.
pub spec fn is_around(patch: Patch, center: Patch) -> Bool {
  (column_of(patch) - column_of(center)).abs() <= 1 and (row_of(patch) - row_of(center)).abs() <= 1
}

// Each step crosses a side.
pub spec fn steps_apart(a: Patch, b: Patch) -> Int {
  (column_of(a) - column_of(b)).abs() + (row_of(a) - row_of(b)).abs()
}

// The patches that share a side or a corner with this one.
pub fn neighbors(patch: Patch) -> List<Patch> {
  claim every other: Patch {
    result.has(other) == (other != patch and is_around(other, patch))
  }

  var found = List<Patch>()
  for row in max(row_of(patch) - 1, 0)..min(row_of(patch) + 2, rows) {
    for column in max(column_of(patch) - 1, 0)..min(column_of(patch) + 2, columns) {
      if patch_at(column, row) != patch { found.push(patch_at(column, row)) }
    }
  }

  found
}

pub fn Spot.nearest(point: Point) -> Spot {
  Spot {
    column: (point.x / F64(patch_meters) + 1.0).floor().to_int_clamped(1, site_columns),
    row: (point.y / F64(patch_meters) + 1.0).floor().to_int_clamped(1, site_rows),
  }
}

pub fn Spot.patch(self) -> Patch { patch_at(@column, @row) }
pub fn Spot.center(self) -> Point { center_of(@patch()) }

expect site_patches.size * patch_area == 100 * 70
expect neighbors(0) == [1, columns, columns + 1]
expect site_patches.all(patch => neighbors(patch).size == 8)
expect site_patches.all(patch => Spot.nearest(center_of(patch)).patch() == patch)
expect Spot.nearest(Point(-9, 500)).center() == Point(1, 69)
