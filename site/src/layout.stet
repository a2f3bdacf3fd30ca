// The pieces on the site, and the rules for adding and removing them.
import json { Json }
import ./pieces { Piece }
import ./terrain

pub const afternoon_minutes = 240

pub type Refusal = blocks_road | already_there | out_of_time(needed: Int, left: Int)

// A layout is only its pieces. It has no ids, totals or dug ground that could remember one that
// has been removed.
pub type Layout { pub readonly pieces: List<Piece> }
  claim every piece in @pieces { not touches_road(piece) }
  claim @pieces.sum(piece => piece.minutes()) <= afternoon_minutes

pub Layout is Json

pub fn Layout.new() -> Layout { Layout { pieces: [] } }

pub fn touches_road(piece: Piece) -> Bool { piece.footprint().any(terrain.is_road) }

pub fn Layout.minutes_left(self) -> Int {
  claim 0 <= result <= afternoon_minutes

  afternoon_minutes - @pieces.sum(piece => piece.minutes())
}

// A glove often taps twice, and the second piece would use up time for nothing.
fn repeats(piece: Piece, other: Piece) -> Bool {
  if (piece, other) is (:trap(a), :trap(b)) {
    return (a.column - b.column).abs() < 3 and (a.row - b.row).abs() < 3
  }

  piece.kind() == other.kind() and piece.ends() == other.ends()
}

pub fn Layout.refusal(self, piece: Piece) -> Refusal? {
  if touches_road(piece) { return :blocks_road }
  if @pieces.any(other => repeats(piece, other)) { return :already_there }
  if piece.minutes() > @minutes_left() { return :out_of_time(piece.minutes(), @minutes_left()) }
  none
}

pub fn Layout.place(edit self, piece: Piece) fails Refusal {
  spec is_new = every other in old @pieces { not repeats(piece, other) }
  claim succeeds == (not touches_road(piece) and is_new and piece.minutes() <= old @minutes_left())
  claim if fails { identical(self, old self) } else { @pieces == old @pieces + [piece] }

  if @refusal(piece) is some(reason) { fail reason }
  @pieces.push(piece)
}

pub fn Layout.remove(edit self, position: Int) {
  require 0 <= position < @pieces.size
  claim @pieces == (old @pieces)[..position] + (old @pieces)[position + 1..]

  _ = @pieces.remove(position)
}

// Each kind is numbered from 1, in the order of placing.
pub fn Layout.number_of(self, position: Int) -> Int {
  @pieces[..position].count(piece => piece.kind() == @pieces[position].kind()) + 1
}
