// The foreman's layout, which is saved in the browser, and the steps that he can undo.
import storage
import extra/undo { History }
import ./layout { Layout, Move, MoveRefusal, Refusal, RemoveRefusal }
import ./pieces { Piece }

var history = History<Layout>.new()

// Earlier versions of the page saved here. It's only read, and stands in until the first save.
live inherited = storage.slot("layout", Layout())

// Only `:unsent` outlasts a browser that's killed. Undo mustn't erase what was done in another tab.
live saved = storage.slot(
  "layout",
  @inherited.value,
  area: :unsent,
  shows_notice: false,
  on.outside_change: @history.clear(),
)

pub live current = @saved.value
pub live can_undo = @history.can_undo()
pub live is_unsaved = @saved.has_failed
pub live is_unreadable = @saved.is_unreadable or (@saved.found is none and @inherited.is_unreadable)

pub fn place(piece: Piece) fails Refusal {
  claim any latest returned was { succeeds == was.has_room_for(piece) }
  claim if succeeds {
    any save(was, now) returned _ { now.pieces == was.pieces + [piece] }
  }

  was = latest()
  var layout = copy was
  layout.place(piece)
  save(was, layout)
}

// Returns the trap's position.
pub fn move(wanted: Move) -> Int fails MoveRefusal {
  claim any latest returned was { succeeds == was.allows(wanted) }
  claim if succeeds and wanted.to != wanted.from {
    any save(was, now) returned _ {
      now.pieces == was.pieces_after(wanted) and now.dug == was.dug
    }
  }

  was = latest()
  var layout = copy was
  position = layout.move(wanted)
  if wanted.to != wanted.from { save(was, layout) }
  position
}

// Another tab may have moved or removed the piece already, or ticked it.
pub fn remove(piece: Piece) fails RemoveRefusal {
  claim any latest returned was {
    succeeds == (was.pieces.has(piece) and not was.dug.has(piece))
  }

  claim if succeeds {
    any save(was, now) returned _ { now.pieces == was.all_but(piece) }
  }

  was = latest()
  position = was.pieces.find(piece) else fail RemoveRefusal.gone
  if was.dug.has(piece) { fail RemoveRefusal.already_dug(position) }
  save(was, was.without(piece))
}

// Returns how many pieces went.
pub fn clear(counted: [Piece]) -> Int {
  claim (any save(was, now) returned _ { now == was.cleared_of(counted) })
    or (any latest returned was { was.cleared_of(counted) == was })

  was = latest()
  now = was.cleared_of(counted)
  if now != was { save(was, now) }
  was.pieces.size - now.pieces.size
}

// Another tab may have done the same already, or moved or removed the piece.
pub fn mark(piece: Piece, is_dug: Bool) {
  claim (any save(was, now) returned _ { now == was.marked(piece, is_dug) })
    or (any latest returned was { not was.pieces.has(piece) or was.dug.has(piece) == is_dug })

  was = latest()
  if was.pieces.has(piece) and was.dug.has(piece) != is_dug { save(was, was.marked(piece, is_dug)) }
}

// Returns the layout that was taken back, if there was a step to undo.
pub fn undo_last() -> Layout? {
  was = latest()
  var layout = copy was
  if not @history.undo(edit layout) { return none }
  @saved.set(layout)
  was
}

// A tab that was asleep may have missed another's change.
fn latest() -> Layout {
  @saved.read_again()
  @saved.value
}

fn save(was: Layout, now: Layout) {
  // So a refused piece is never saved, and Undo never has a step that does nothing.
  proved require now.is_one_change_from(was)

  // Dug is dug, whichever tab ticked it.
  proved require every piece in was.dug { now.pieces.has(piece) }

  @history.record(was)
  @saved.set(now)
}
