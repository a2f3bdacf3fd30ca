// The foreman's layout, which is saved in the browser, and the steps that he can undo.
import storage
import extra/undo { History }
import ./layout { Layout, Refusal }
import ./pieces { Piece }

var history = History<Layout>.new()

// Undo mustn't erase what was done in another tab.
live saved = storage.slot("layout", Layout(), on.outside_change: @history.clear())

pub live current = @saved.value
pub live can_undo = @history.can_undo()

pub fn place(piece: Piece) fails Refusal {
  var layout = latest()
  layout.place(piece)
  save(layout)
}

pub fn remove(piece: Piece) {
  var layout = latest()
  layout.remove(layout.pieces.find(piece) else return)
  save(layout)
}

pub fn clear() {
  if not latest().pieces.is_empty() { save(Layout()) }
}

pub fn undo_last() {
  var layout = latest()
  if @history.undo(edit layout) { @saved.set(layout) }
}

// A tab that was asleep may have missed another's change.
fn latest() -> Layout {
  @saved.read_again()
  @saved.value
}

fn save(layout: Layout) {
  @history.record(@saved.value)
  @saved.set(layout)
}
