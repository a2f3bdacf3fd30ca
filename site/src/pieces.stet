// The things that the digger can build, where each one lies, and how long it takes.
import json { Json }
import ./geometry { Point }
import ./grid { Patch, Spot }

pub table Kind | label: Str | letter: Str {
  berm         | "Berm"     | "B"
  ditch        | "Ditch"    | "D"
  trap         | "Trap"     | "T"
}

// A trap is three patches across, and all of it has to be inside the fence.
pub type TrapCenter = Spot where 1 < it.column < grid.site_columns and 1 < it.row < grid.site_rows

pub type Piece = berm(from: Spot, to: Spot) | ditch(from: Spot, to: Spot) | trap(center: TrapCenter)
pub Piece is Json

pub const trap_meters = 3 * grid.patch_meters
pub const trap_minutes = 35

// The trap that's as near to this spot as the fence allows.
pub fn trap_near(spot: Spot) -> Piece {
  :trap(Spot {
    column: spot.column.clamp(2, grid.site_columns - 1),
    row: spot.row.clamp(2, grid.site_rows - 1),
  })
}

pub fn Piece.kind(self) -> Kind {
  match self {
    :berm(_, _) => :berm
    :ditch(_, _) => :ditch
    :trap(_) => :trap
  }
}

// The ends come in a fixed order, so it doesn't matter which way a line was drawn. Both of a trap's
// are at its center.
pub fn Piece.ends(self) -> (Spot, Spot) {
  match self {
    :berm(from, to) | :ditch(from, to) => if from.patch() <= to.patch() {
      (from, to)
    } else {
      (to, from)
    }
    :trap(center) => (center, center)
  }
}

pub fn Piece.line(self) -> [Point; 2] { [@ends().0.center(), @ends().1.center()] }

pub fn Piece.meters(self) -> Int {
  claim 0 <= result <= 200

  [from, to] = @line()
  from.distance_to(to).round().to_int_clamped(0, 200)
}

pub fn Piece.minutes(self) -> Int {
  claim result >= 0

  match @kind() {
    :berm => @meters().ceil_div(2)
    :ditch => @meters()
    :trap => trap_minutes
  }
}

// The patches whose ground this piece changes. A line's are in order from end to end.
pub fn Piece.footprint(self) -> List<Patch> {
  (from, to) = @ends()
  if self is :trap(_) { grid.neighbors(from.patch()) + [from.patch()] } else { walk(from, to) }
}

// Each step crosses a side and never a corner, or water could slip through a slanting berm.
fn walk(from: Spot, to: Spot) -> List<Patch> {
  (across, down) = ((to.column - from.column).abs(), (to.row - from.row).abs())
  var patches: List<Patch> = [from.patch()], x = 0, y = 0
  for step in 0..across + down {
    invariant 0 <= x <= across and 0 <= y <= down and x + y == step and patches.size == step + 1

    is_sideways = y == down or (x < across and (2 * x + 1) * down < (2 * y + 1) * across)
    if is_sideways { x += 1 } else { y += 1 }
    column = if to.column < from.column { from.column - x } else { from.column + x }
    row = if to.row < from.row { from.row - y } else { from.row + y }
    patches.push(grid.patch_at(column, row))
  }

  patches
}
