// The foreman's layout, which is saved in the browser, and the steps that he can undo.
import storage
import extra/undo { History }
import ./layout { Layout, Move }
import ./outcome { Outcome }
import ./pieces { Piece }

var history = History<Layout>.new()

// Earlier versions of the page saved here. It's only read, and stands in until the first save.
live inherited = storage.slot("layout", Layout())

// Only `:unsent` outlasts a browser that's killed. Undo mustn't erase what was done in another tab.
live saved = storage.slot(
  "layout",
  @inherited.value,
  area: :unsent,
  shows_notice: false,
  on.outside_change: @history.clear(),
)

pub live current = @saved.value
pub live can_undo = @history.can_undo()
pub live is_unsaved = @saved.has_failed
pub live is_unreadable = @saved.is_unreadable or (@saved.found is none and @inherited.is_unreadable)

pub fn place(piece: Piece) -> Outcome {
  claim any latest returned was { (result is not :refused(_)) == was.has_room_for(piece) }
  claim if result is not :refused(_) {
    any save(was, now) returned _ { now.pieces == was.pieces + [piece] }
  }

  was = latest()
  var layout = copy was
  layout.place(piece) catch reason { return :refused(reason) }
  save(was, layout)
  :placed(layout.name_of(layout.pieces.size - 1), piece)
}

pub fn move(wanted: Move) -> Outcome {
  claim any latest returned was { (result is not :refused(_)) == was.allows(wanted) }
  claim if result is not :refused(_) and wanted.to != wanted.from {
    any save(was, now) returned _ {
      now.pieces == was.pieces_after(wanted) and now.dug == was.dug
    }
  }

  was = latest()
  var layout = copy was
  position = layout.move(wanted) catch reason { return :refused(reason) }
  if wanted.to == wanted.from { return :stayed(layout.name_of(position)) }
  save(was, layout)
  :moved(layout.name_of(position))
}

// Another tab may have moved or removed the piece already, or ticked it.
pub fn remove(piece: Piece) -> Outcome {
  claim any latest returned was {
    (result is not :refused(_)) == (was.pieces.has(piece) and not was.dug.has(piece))
  }

  claim if result is not :refused(_) {
    any save(was, now) returned _ { now.pieces == was.all_but(piece) }
  }

  was = latest()
  if was.removal_refusal(piece) is some(reason) { return :refused(reason) }
  save(was, was.without(piece))
  :removed(piece)
}

// This is never refused. It just takes fewer if another tab has ticked, moved or removed some.
pub fn clear(counted: [Piece]) -> Outcome {
  claim (any save(was, now) returned _ { now == was.cleared_of(counted) })
    or (any latest returned was { was.cleared_of(counted) == was })

  was = latest()
  now = was.cleared_of(counted)
  if now != was { save(was, now) }
  :cleared(was.pieces.size - now.pieces.size, now.pieces.size)
}

// Another tab may have done the same already, or moved or removed the piece.
pub fn mark(piece: Piece, is_dug: Bool) -> Outcome {
  claim any latest returned was { (result is not :refused(_)) == was.pieces.has(piece) }
  claim (any save(was, now) returned _ { now == was.marked(piece, is_dug) })
    or (any latest returned was { not was.pieces.has(piece) or was.dug.has(piece) == is_dug })

  was = latest()
  position = was.pieces.find(piece) else return :refused(:gone(piece.kind()))
  if was.dug.has(piece) != is_dug { save(was, was.marked(piece, is_dug)) }
  :marked(was.name_of(position), is_dug)
}

// There's no outcome if there's no step to undo.
pub fn undo_last() -> Outcome? {
  was = latest()
  var layout = copy was
  if not @history.undo(edit layout) { return none }
  @saved.set(layout)
  :undone(outcome.step_between(layout, was))
}

// A tab that was asleep may have missed another's change.
fn latest() -> Layout {
  @saved.read_again()
  @saved.value
}

fn save(was: Layout, now: Layout) {
  // So a refused piece is never saved, and Undo never has a step that does nothing.
  proved require now.is_one_change_from(was)

  // Dug is dug, whichever tab ticked it.
  proved require every piece in was.dug { now.pieces.has(piece) }

  @history.record(was)
  @saved.set(now)
}
