// Short ways for tests to write pieces and layouts. Places are in meters, and the centers of
// patches are at odd numbers.
import random
import ./geometry { Point }
import ./grid { Patch, Spot }
import ./layout { Layout, Move }
import ./pieces { Piece }

pub fn spot(x: F64, y: F64) -> Spot { Spot.nearest(Point(x, y)) }
pub fn patch_near(x: F64, y: F64) -> Patch { spot(x, y).patch() }

pub fn berm(x1: F64, y1: F64, x2: F64, y2: F64) -> Piece { :berm(spot(x1, y1), spot(x2, y2)) }
pub fn ditch(x1: F64, y1: F64, x2: F64, y2: F64) -> Piece { :ditch(spot(x1, y1), spot(x2, y2)) }
pub fn trap(x: F64, y: F64) -> Piece { pieces.trap_near(spot(x, y)) }

pub fn move(x1: F64, y1: F64, x2: F64, y2: F64) -> Move {
  Move { from: spot(x1, y1), to: spot(x2, y2) }
}

// There's one for each exit.
pub const four_traps: List<Piece> = [trap(93, 61), trap(27, 63), trap(5, 25), trap(95, 11)]

// The four traps, and then berms along the fences below them.
pub const full_plan: List<Piece> =
  four_traps + [berm(99, 51, 99, 69), berm(99, 69, 65, 69), berm(5, 69, 49, 69), berm(1, 9, 1, 45)]

pub fn layout_of(wanted: [Piece]) -> Layout {
  layout = layout_trying(wanted)
  if layout.pieces != wanted { panic("one of the test's pieces was refused") }
  layout
}

pub fn partly_dug(wanted: [Piece], dug: [Piece]) -> Layout {
  var layout = layout_of(wanted)
  for piece in dug { layout = layout.marked(piece, true) }
  layout
}

// Places each piece in turn, and leaves out those that are refused.
pub fn layout_trying(wanted: [Piece]) -> Layout {
  var layout = Layout()
  for piece in wanted {
    layout.place(piece) catch _ { continue }
  }

  layout
}

// A whole afternoon of short pieces, which meet and cross far more often than generated ones do.
pub fn crowded_layout(seed: u32) -> Layout {
  var dice = random.new(seed), wanted = List<Piece>()
  for _ in 0..30 {
    (x, y) = (dice.float() * 100.0, dice.float() * 70.0)
    (end_x, end_y) = (x + dice.float() * 40.0 - 20.0, y + dice.float() * 40.0 - 20.0)
    wanted.push(match dice.below(7) {
      0 => trap(x, y)
      1 | 2 => ditch(x, y, end_x, end_y)
      else => berm(x, y, end_x, end_y)
    })
  }

  layout_trying(wanted)
}
