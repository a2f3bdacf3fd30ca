// What a finger on the map means. Distances are in meters, and allow for a glove.
import ./geometry { Point }
import ./grid { Patch, Spot }
import ./layout { Layout }
import ./pieces { Piece, TrapCenter }

pub table Tool | label: Str {
  raindrop     | "Raindrop"
  berm         | "Berm"
  ditch        | "Ditch"
  trap         | "Trap"
  remove       | "Remove"
}

// A finger that moves less than this has only tapped, so it's also the shortest line.
const wobble = 4.0
const snap_reach = 4.0
const pick_reach = 4.0
const fence_reach = 5.0

// works.stet draws a peg and a line at these sizes, so that he can touch just what he sees.
pub const peg_radius = 3.0
pub const line_width = 2.7

// Where a finger came down, and where it is now.
pub data Stroke { from: Point, to: Point }

pub fn is_same_place(a: Point, b: Point) -> Bool { a.distance_to(b) < wobble }

// A glove can miss the fence by a little, and still mean the ground that's just inside it.
pub fn is_near_site(point: Point) -> Bool {
  point.distance_to(Spot.nearest(point).center()) <= fence_reach
}

// The piece that lifting the finger would ask for. A `peg` marks a line's first end.
pub fn piece_for(tool: Tool, stroke: Stroke, peg: Spot?, layout: Layout) -> Piece? {
  (from, to) = (peg else snapped(stroke.from, layout), snapped(stroke.to, layout))
  has_two_ends = if peg is some(spot) {
    spot.center().distance_to(stroke.to) > peg_radius
  } else {
    not is_same_place(stroke.from, stroke.to)
  }

  is_line = has_two_ends and not is_same_place(from.center(), to.center())
  match tool {
    :trap => pieces.trap_near(Spot.nearest(stroke.to))
    :berm if is_line => Piece.berm(from, to)
    :ditch if is_line => Piece.ditch(from, to)
    else => none
  }
}

// A line's end jumps to a nearby trap or another line's end, so that no gap is left by accident.
pub fn snapped(point: Point, layout: Layout) -> Spot {
  ends = layout.pieces.flat_map(piece => [piece.ends().0, piece.ends().1])
  near = ends.filter(end => end.center().distance_to(point) < snap_reach)
  near.min_by(end => end.center().distance_to(point)) else Spot.nearest(point)
}

// The trap that a finger is right inside, which a drag picks up. One that's outside the fence is in
// none, so a drag from there places a new trap.
pub fn trap_at(point: Point, layout: Layout) -> TrapCenter? {
  claim if result is some(center) { layout.pieces.has(:trap(center)) }
  claim every piece in layout.pieces {
    if piece is :trap(center) {
      (result == center) == (is_inside_fence(point) and piece.enters(Spot.nearest(point).patch()))
    }
  }

  if not is_inside_fence(point) { return none }
  :trap(center) = try trap_on(Spot.nearest(point).patch(), layout) else return none
  center
}

fn is_inside_fence(point: Point) -> Bool {
  0.0 <= point.x <= grid.site_width and 0.0 <= point.y <= grid.site_height
}

fn trap_on(patch: Patch, layout: Layout) -> Piece? {
  layout.pieces.first_where(piece => piece is :trap(_) and piece.footprint().has(patch))
}

// The piece that a finger is on, given those whose tags are under it, from the top down.
//
// A finger inside a trap takes it, whatever lines end there. One that's just across the fence from
// a trap has only missed it, so the trap still comes before a line, but not before a line's tag.
// Where tags overlap, it's the top one that he sees.
pub fn piece_touched(point: Point, tagged: [Piece], layout: Layout) -> Piece? {
  spec has_line_tag = any piece in tagged { piece is not :trap(_) }
  claim if result is some(piece) { layout.pieces.has(piece) or tagged.has(piece) }
  claim every piece in layout.pieces {
    if piece is :trap(_) and piece.enters(Spot.nearest(point).patch()) {
      if is_inside_fence(point) or (is_near_site(point) and not has_line_tag) { result == piece }
    }
  }

  claim if has_line_tag and trap_at(point, layout) is none { result == tagged[0] }

  is_on_line_tag = tagged.any(piece => piece is not :trap(_))
  is_trap_first = is_inside_fence(point) or (is_near_site(point) and not is_on_line_tag)
  if is_trap_first and trap_on(Spot.nearest(point).patch(), layout) is some(trap) { return trap }
  if is_on_line_tag { return tagged[0] }
  nearest_piece(point, layout)
}

// The nearest piece that's within reach, except that a ditch wins over a berm that it hides.
fn nearest_piece(point: Point, layout: Layout) -> Piece? {
  claim if result is some(piece) { layout.pieces.has(piece) }

  near = layout.pieces.filter(piece => gap(point, piece) <= pick_reach)
  nearest = try near.min_by(piece => gap(point, piece))
  if nearest is not :berm(_, _) { return nearest }

  // The finger may be beside the berm, so what lies on the berm's middle there counts too.
  [from, to] = nearest.line()
  middle = point.nearest_between(from, to)
  hiding =
    layout.pieces.filter(piece => is_ditch_over(point, piece) or is_ditch_over(middle, piece))
  hiding.min_by(piece => gap(point, piece)) else nearest
}

fn is_ditch_over(point: Point, piece: Piece) -> Bool {
  piece is :ditch(_, _) and point.offset_from(piece.line()).away <= line_width / 2.0
}

fn gap(point: Point, piece: Piece) -> F64 {
  width = if piece is :trap(_) { pieces.trap_meters } else { grid.patch_meters }
  point.offset_from(piece.line()).away - F64(width) / 2.0
}
