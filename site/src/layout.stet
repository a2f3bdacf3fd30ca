// The pieces on the site, and the rules for adding, moving and removing them.
import json { Json }
import ./grid { Patch }
import ./pieces { Kind, Name, Piece, TrapCenter }
import ./terrain

pub const afternoon_minutes = 240
pub const shortest_line_meters = 4

// Why a change to a layout is refused. A piece is `gone` if another tab has moved or removed it.
pub type Refusal =
  | blocks_road
  | too_short
  | already_there
  | out_of_time(needed: Int, left: Int)
  | gone(Kind)
  | already_dug(Name)

// Only traps move, and each is known by its center.
pub data Move { from: TrapCenter, to: TrapCenter }

// A layout is only its pieces, and which of them are ticked as dug. It has no ids, totals or ground
// that could remember one that has been removed. Saved text is tested against these claims as it's
// read, so they have to rule out all that `place` refuses.
pub type Layout { pub readonly pieces: List<Piece>, pub readonly dug: List<Piece> = [] }
  claim every piece in @pieces { not touches_road(piece) }
  claim every piece in @pieces { not is_too_short(piece) }
  claim @pieces.sum(piece => piece.minutes()) <= afternoon_minutes
  // Nothing is refused for this. It follows, since the shortest berm takes two minutes.
  claim @pieces.size <= 120
  // allow(slow-guard): The claim above keeps the list short.
  claim every later in 0..@pieces.size {
    every earlier in 0..later { not repeats(@pieces[later], @pieces[earlier]) }
  }
  // allow(slow-guard): The pieces are few, as above.
  claim every piece in @dug { @pieces.has(piece) }

pub Layout is Json

pub fn Layout.new() -> Layout { Layout { pieces: [], dug: [] } }

pub fn touches_road(piece: Piece) -> Bool {
  // No piece is refused for the road unless it really reaches it.
  claim if result {
    any patch: Patch {
      piece.touches(patch) and terrain.is_within_4_meters_of_road(patch)
    }
  }

  piece.footprint().any(terrain.is_road)
}

// The haul road's rule again, by distances alone, with neither `footprint` nor `is_road`.
pub proof fn road_is_clear(layout: Layout, patch: Patch) {
  require terrain.is_within_4_meters_of_road(patch)
  claim every piece in layout.pieces { not piece.enters(patch) }
}

// A line of no length would take no time, so an afternoon could have any number of them.
fn is_too_short(piece: Piece) -> Bool {
  piece is not :trap(_) and piece.meters() < shortest_line_meters
}

pub fn Layout.minutes_left(self) -> Int {
  claim 0 <= result <= afternoon_minutes

  afternoon_minutes - @pieces.sum(piece => piece.minutes())
}

// Whether two pieces can't both be in a layout: traps that share a patch, or lines of one kind with
// the same ends. The second would use up time on ground that's already worked. Placing, moving and
// reading a saved layout all go by this, and it's why a piece can be known by what it is.
fn repeats(piece: Piece, other: Piece) -> Bool {
  claim result == match (piece, other) {
    (:trap(_), :trap(_)) => any patch: Patch { piece.enters(patch) and other.enters(patch) }
    (:berm(a, b), :berm(c, d)) | (:ditch(a, b), :ditch(c, d)) =>
      (a, b) == (c, d) or (a, b) == (d, c)
    else => false
  }

  if (piece, other) is (:trap(a), :trap(b)) {
    spec halfway = grid.patch_at((a.column + b.column) / 2, (a.row + b.row) / 2)
    prove (piece.enters(halfway) and other.enters(halfway))
      == ((a.column - b.column).abs() < 3 and (a.row - b.row).abs() < 3)
    return (a.column - b.column).abs() < 3 and (a.row - b.row).abs() < 3
  }

  piece.kind() == other.kind() and piece.ends() == other.ends()
}

pub spec fn Layout.has_room_for(self, piece: Piece) -> Bool {
  not touches_road(piece)
    and not is_too_short(piece)
    and (every other in @pieces { not repeats(piece, other) })
    and @pieces.sum(other => other.minutes()) + piece.minutes() <= 4 * 60
}

pub fn Layout.refusal(self, piece: Piece) -> Refusal? {
  claim (result is none) == @has_room_for(piece)

  if touches_road(piece) { return :blocks_road }
  if is_too_short(piece) { return :too_short }
  if @pieces.any(other => repeats(piece, other)) { return :already_there }
  if piece.minutes() > @minutes_left() { return :out_of_time(piece.minutes(), @minutes_left()) }
  none
}

pub fn Layout.place(edit self, piece: Piece) fails Refusal {
  claim succeeds == old @has_room_for(piece)
  claim if fails { identical(self, old self) } else { @pieces == old @pieces + [piece] }
  claim @dug == old @dug

  if @refusal(piece) is some(reason) { fail reason }
  @pieces.push(piece)
}

pub fn Layout.removal_refusal(self, piece: Piece) -> Refusal? {
  claim (result is none) == (@pieces.has(piece) and not @dug.has(piece))

  position = @pieces.find(piece) else return :gone(piece.kind())
  if @dug.has(piece) { return :already_dug(@name_of(position)) }
  none
}

pub fn Layout.remove(edit self, position: Int) {
  require 0 <= position < @pieces.size
  proved require not @dug.has(@pieces[position])
  claim @pieces == (old @pieces)[..position] + (old @pieces)[position + 1..]
  claim @dug == old @dug

  _ = @pieces.remove(position)
}

pub spec fn Layout.all_but(self, gone: Piece) -> [Piece] { @pieces.filter(piece => piece != gone) }

// The page removes a piece by what it is, which works since no two are alike.
pub fn Layout.without(self, piece: Piece) -> Layout {
  proved require not @dug.has(piece)
  claim result.pieces == @all_but(piece) and result.dug == @dug

  var rest = copy self
  if @pieces.find(piece) is some(position) {
    // Since nothing repeats, the filter keeps all that's on either side.
    prove every i, other in @pieces { i == position or other != piece }
    prove @pieces[..position].filter(other => other != piece) == @pieces[..position]
    prove @pieces[position + 1..].filter(other => other != piece) == @pieces[position + 1..]
    prove @pieces == @pieces[..position] + [piece] + @pieces[position + 1..]
    rest.remove(position)
  }

  rest
}

// The trap's own old ground is no obstacle, and nor is the digger's time.
pub spec fn Layout.allows(self, move: Move) -> Bool {
  @pieces.has(:trap(move.from))
    and not @dug.has(:trap(move.from))
    and not touches_road(:trap(move.to))
    and every other in @pieces {
      other == :trap(move.from) or not repeats(:trap(move.to), other)
    }
}

pub spec fn Layout.pieces_after(self, move: Move) -> [Piece] {
  @pieces.map(piece => if piece == :trap(move.from) { Piece.trap(move.to) } else { piece })
}

pub fn Layout.move_refusal(self, move: Move) -> Refusal? {
  claim (result is none) == @allows(move)

  trap = Piece.trap(move.from)
  if @removal_refusal(trap) is some(reason) { return reason }
  @without(trap).refusal(:trap(move.to))
}

// Returns the trap's position, which stays the same.
pub fn Layout.move(edit self, move: Move) -> Int fails Refusal {
  claim succeeds == old @allows(move)
  claim if fails { identical(self, old self) } else { @pieces == old @pieces_after(move) }
  claim @dug == old @dug

  // No trap is renamed, and no time is lost or gained.
  claim if succeeds { (old @pieces)[result] == :trap(move.from) }
  claim @pieces.map(piece => piece.kind()) == (old @pieces).map(piece => piece.kind())
  claim @minutes_left() == old @minutes_left()

  if @move_refusal(move) is some(reason) { fail reason }
  position = @pieces.find(:trap(move.from)) else panic("a trap that's gone is refused")
  @pieces[position] = :trap(move.to)
  position
}

// Ticks a piece, or takes its tick back.
pub fn Layout.marked(self, piece: Piece, is_dug: Bool) -> Layout {
  claim result.pieces == @pieces
  claim every other in @pieces {
    result.dug.has(other) == if other == piece { is_dug } else { @dug.has(other) }
  }

  dug = @pieces.filter(other => if other == piece { is_dug } else { @dug.has(other) })
  Layout { pieces: @pieces, dug }
}

pub fn Layout.undug(self) -> List<Piece> { @pieces.filter(piece => not @dug.has(piece)) }

// Takes the pieces that he was asked about, except any that have been dug since.
pub fn Layout.cleared_of(self, counted: [Piece]) -> Layout {
  claim every piece: Piece {
    result.pieces.has(piece) == (@pieces.has(piece) and (@dug.has(piece) or not counted.has(piece)))
  }

  claim result.dug == @dug

  kept = @only(@pieces.filter(piece => @dug.has(piece) or not counted.has(piece)))
  Layout { pieces: kept.pieces, dug: @dug }
}

// A layout of just these pieces, in the order of placing, with nothing ticked.
pub fn Layout.only(self, wanted: [Piece]) -> Layout {
  claim result.pieces == @pieces.filter(piece => wanted.has(piece)) and result.dug.is_empty()

  Layout { pieces: @pieces.filter(piece => wanted.has(piece)), dug: [] }
}

// It has gained a piece that there was room for, lost some pieces, had a trap moved to where it
// may go, or had its ticks changed.
pub spec fn Layout.is_one_change_from(self, was: Layout) -> Bool {
  if @dug != was.dug { return @pieces == was.pieces }
  (@pieces.last() is some(added) and was.has_room_for(added) and @pieces == was.pieces + [added])
    or (@pieces != was.pieces and @pieces == was.pieces.filter(piece => @pieces.has(piece)))
    or (@pieces != was.pieces
      and any move: Move { was.allows(move) and @pieces == was.pieces_after(move) })
}

// Each kind is numbered from 1, in the order of placing.
pub fn Layout.name_of(self, position: Int) -> Name {
  kind = @pieces[position].kind()
  Name { kind, number: @pieces[..position].count(piece => piece.kind() == kind) + 1 }
}
