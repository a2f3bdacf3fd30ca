// Carries out each change to the layout, whether the map or the job list asks for it, and keeps the
// notice of what came of it.
import ./layout { Move }
import ./notices { Notice }
import ./outcome { Outcome }
import ./pieces { Piece }
import ./plan

// What came of the last thing that he did.
pub var notice: Notice? = none

pub fn show(shown: Notice) { @notice = shown }
pub fn drop_notice() { @notice = none }

pub fn place(piece: Piece) {
  claim any plan.place(given) returned came { given == piece and tell(came) called }
  claim never uses Storage.set except [plan.place]

  tell(plan.place(piece))
}

pub fn move(wanted: Move) {
  claim any plan.move(given) returned came { given == wanted and tell(came) called }
  claim never uses Storage.set except [plan.move]

  tell(plan.move(wanted))
}

pub fn remove(piece: Piece) {
  claim any plan.remove(given) returned came { given == piece and tell(came) called }
  claim never uses Storage.set except [plan.remove]

  tell(plan.remove(piece))
}

pub fn clear(counted: [Piece]) { tell(plan.clear(counted)) }
pub fn mark(piece: Piece, is_dug: Bool) { tell(plan.mark(piece, is_dug)) }

pub fn undo() {
  if plan.undo_last() is some(undone) { tell(undone) }
}

fn tell(came: Outcome) {
  claim any notices.of_outcome(given) returned said { given == came and show(said) called }

  show(notices.of_outcome(came))
}
