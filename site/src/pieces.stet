// The things that the digger can build, where each one lies, and how long it takes.
import json { Json }
import ./geometry { Point }
import ./grid { Patch, Spot }

part proofs/pieces

pub table Kind | label: Str | letter: Str {
  berm         | "Berm"     | "B"
  ditch        | "Ditch"    | "D"
  trap         | "Trap"     | "T"
}

// What the foreman calls a piece: "Trap 2", or "T2" on its tag.
pub data Name { kind: Kind, number: Int }

pub Name is Shown {
  fn text(self) -> Text { "{@kind.label} {@number}" }
}

pub fn Name.short(self) -> Text { "{@kind.letter}{@number}" }

// A trap is three patches across, and all of it has to be inside the fence.
pub type TrapCenter = Spot where 1 < it.column < grid.site_columns and 1 < it.row < grid.site_rows

pub type Piece = berm(from: Spot, to: Spot) | ditch(from: Spot, to: Spot) | trap(center: TrapCenter)
pub Piece is Json

pub const trap_meters = 3 * grid.patch_meters
pub const trap_minutes = 35

// The trap that's as near to this spot as the fence allows.
pub fn trap_near(spot: Spot) -> Piece {
  :trap(Spot {
    column: spot.column.clamp(2, grid.site_columns - 1),
    row: spot.row.clamp(2, grid.site_rows - 1),
  })
}

pub fn Piece.kind(self) -> Kind {
  match self {
    :berm(_, _) => :berm
    :ditch(_, _) => :ditch
    :trap(_) => :trap
  }
}

// The ends come in a fixed order, so it doesn't matter which way a line was drawn. Both of a trap's
// are at its center.
pub fn Piece.ends(self) -> (Spot, Spot) {
  match self {
    :berm(from, to) | :ditch(from, to) => if from.patch() <= to.patch() {
      (from, to)
    } else {
      (to, from)
    }
    :trap(center) => (center, center)
  }
}

pub fn Piece.line(self) -> [Point; 2] { [@ends().0.center(), @ends().1.center()] }

pub fn Piece.meters(self) -> Int {
  claim 0 <= result <= 200

  [from, to] = @line()
  from.distance_to(to).round().to_int_clamped(0, 200)
}

pub fn Piece.minutes(self) -> Int {
  claim result >= 0

  match @kind() {
    :berm => @meters().ceil_div(2)
    :ditch => @meters()
    :trap => trap_minutes
  }
}

// The patches whose ground this piece changes. A line's are in order from end to end.
pub fn Piece.footprint(self) -> List<Patch> {
  claim every patch in result { @touches(patch) and grid.is_on_site(patch) }
  claim every patch: Patch {
    if @enters(patch) { result.has(patch) }
  }

  // Those two would allow a slanting berm whose patches meet only at their corners, and leak.
  claim self is :trap(_)
    or every i in 1..result.size { grid.steps_apart(result[i - 1], result[i]) == 1 }

  (from, to) = @ends()
  if self is :trap(_) { grid.neighbors(from.patch()) + [from.patch()] } else { walk(from, to) }
}

// Whether the piece reaches inside this patch. A trap is a square, and a line has no width.
pub spec fn Piece.enters(self, patch: Patch) -> Bool {
  match self {
    :trap(center) => grid.is_around(patch, center.patch())
    :berm(from, to) | :ditch(from, to) => is_between(patch, from, to) and miss(patch, from, to) < 0
  }
}

// The same, but a line may also just clip the patch's corner.
pub spec fn Piece.touches(self, patch: Patch) -> Bool {
  match self {
    :trap(center) => grid.is_around(patch, center.patch())
    :berm(from, to) | :ditch(from, to) => is_between(patch, from, to) and miss(patch, from, to) <= 0
  }
}

spec fn is_between(patch: Patch, from: Spot, to: Spot) -> Bool {
  min(from.column, to.column) <= grid.column_of(patch) <= max(from.column, to.column)
    and min(from.row, to.row) <= grid.row_of(patch) <= max(from.row, to.row)
}

// How far the straight line passes from the patch's nearest corner, times twice the line's length.
// It's negative if the patch has corners on both sides.
spec fn miss(patch: Patch, from: Spot, to: Spot) -> Int {
  (east, south) = (to.column - from.column, to.row - from.row)
  (x, y) = (grid.column_of(patch) - from.column, grid.row_of(patch) - from.row)
  2 * (x * south - y * east).abs() - east.abs() - south.abs()
}

// Each step crosses a side and never a corner, or water could slip through a slanting berm.
fn walk(from: Spot, to: Spot) -> List<Patch> {
  claim result.first() == from.patch() and result.last() == to.patch()
  claim every i in 1..result.size { grid.steps_apart(result[i - 1], result[i]) == 1 }
  claim every patch in result { is_between(patch, from, to) and miss(patch, from, to) <= 0 }
  claim every patch: Patch {
    if is_between(patch, from, to) and miss(patch, from, to) < 0 { result.has(patch) }
  }

  (across, down) = ((to.column - from.column).abs(), (to.row - from.row).abs())
  var patches: List<Patch> = [from.patch()], x = 0, y = 0
  for step in 0..across + down {
    invariant 0 <= x <= across and 0 <= y <= down and x + y == step and patches.size == step + 1
    invariant 2 * (x * down - y * across).abs() <= across + down
    invariant (grid.column_of(patches[step]) - from.column).abs() == x
    invariant every i, patch in patches { grid.steps_apart(patch, from.patch()) == i }
    invariant every i in 1..patches.size { grid.steps_apart(patches[i - 1], patches[i]) == 1 }
    invariant every patch in patches { is_between(patch, from, to) and miss(patch, from, to) <= 0 }

    is_sideways = y == down or (x < across and (2 * x + 1) * down < (2 * y + 1) * across)
    if is_sideways { x += 1 } else { y += 1 }
    column = if to.column < from.column { from.column - x } else { from.column + x }
    row = if to.row < from.row { from.row - y } else { from.row + y }
    patches.push(grid.patch_at(column, row))
    prove grid.column_of(patches[step + 1]) == column and grid.row_of(patches[step + 1]) == row
    proof miss_is_mirrored(patches[step + 1], from, to)
  }

  prove every patch: Patch {
    if is_between(patch, from, to) and miss(patch, from, to) < 0 { patches.has(patch) }
  } by {
    enters_one_at_a_time(patch, patches[grid.steps_apart(patch, from.patch())], from, to)
  }

  patches
}
