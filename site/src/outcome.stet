// What came of a change to the layout. Each change in plan.stet answers with one of these.
import ./layout { Layout, Refusal }
import ./pieces { Name, Piece }

pub type Outcome =
  | placed(name: Name, piece: Piece)
  | moved(Name)
  | stayed(Name)
  | removed(Piece)
  | marked(name: Name, is_dug: Bool)
  | cleared(taken: Int, kept: Int)
  | undone(Step)
  | refused(Refusal)

// A step that Undo can take back. Clearing just one piece is a removal.
pub type Step =
  | placing(Name)
  | moving(Name)
  | ticking(Name)
  | unticking(Name)
  | removing(Name)
  | clearing(taken: Int)

// Undo keeps only layouts, so this works out the step from one to the next. It's just one change,
// since plan.save allows no other. Each piece has its name from the layout that it's in.
pub fn step_between(earlier: Layout, later: Layout) -> Step {
  if later.pieces.find_where(piece => not earlier.pieces.has(piece)) is some(position) {
    // A trap is known by its center, so one that has moved looks new too. But it replaces its old
    // self in the list, while a piece that's placed makes the list longer.
    is_move = later.pieces.size == earlier.pieces.size
    name = later.name_of(position)
    return if is_move { :moving(name) } else { :placing(name) }
  }

  for position, piece in earlier.pieces {
    match (earlier.dug.has(piece), later.dug.has(piece)) {
      (false, true) => return :ticking(earlier.name_of(position))
      (true, false) => return :unticking(earlier.name_of(position))
      else => {}
    }
  }

  taken = earlier.pieces.size - later.pieces.size
  if taken > 1 { return :clearing(taken) }

  position = earlier.pieces.find_where(piece => not later.pieces.has(piece))
    else panic("every step changes the layout")
  :removing(earlier.name_of(position))
}
