// Where the driver pegs out a piece, and how high or deep he makes it.
import ./earthworks
import ./grid { Spot }
import ./pieces { Piece }

// A ditch's upper end comes first.
pub fn ends_in_order(piece: Piece) -> (Spot, Spot) {
  (from, to) = piece.ends()
  runs_backward = piece is :ditch(_, _) and not earthworks.is_upper_end(from.patch(), to.patch())
  if runs_backward { (to, from) } else { (from, to) }
}

pub type Fence = west | east | north | south
pub data FromFence { meters: F64, fence: Fence }

// A peg is measured from the nearer fence across the site, and then the nearer one down it.
pub fn from_fences(spot: Spot) -> (FromFence, FromFence) {
  across = from_nearer(spot.center().x, grid.site_width, :west, :east)
  (across, from_nearer(spot.center().y, grid.site_height, :north, :south))
}

// `meters` is from the first of two fences that are `span` apart, and a tie goes to that one.
fn from_nearer(meters: F64, span: F64, first: Fence, second: Fence) -> FromFence {
  if meters <= span - meters { return FromFence { meters, fence: first } }
  FromFence { meters: span - meters, fence: second }
}

// These are centimeters from the bare ground, rounded up, as if the piece were alone.
pub type Level = high(Int) | deep(least: Int, most: Int) | deep_at_center(Int)

pub fn level_of(piece: Piece) -> Level {
  changes = earthworks.changes_by(piece).map(millimeters => millimeters.abs().ceil_div(10))
  along = piece.footprint().map(patch => changes[patch]).sorted()
  (least, most) = (along[0], along[along.size - 1])
  match piece {
    :berm(_, _) => :high(most)
    :ditch(_, _) => :deep(least, most)
    :trap(center) => :deep_at_center(changes[center.patch()])
  }
}
