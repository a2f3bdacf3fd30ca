// All that the strip under the map says, except for a raindrop's story, which is in report.stet.
import ./gesture { Tool }
import ./job_words { duration, size_and_time }
import ./layout { Refusal, shortest_line_meters }
import ./outcome { Outcome, Step }
import ./pieces { Name, Piece }

// A refusal is shown as a warning.
pub data Notice { text: Text, is_refusal: Bool = false }

pub const off_map = Notice { text: "You’re off the map. Lift to call it off." }
pub const half_laid = Notice { text: "Now tap the other end, or tap the peg to pull it out." }
pub const outside_fence = refusal("That’s outside the fence.")
pub const nothing_to_remove = refusal("There’s nothing there to remove.")
pub const unreadable = refusal("Your saved layout couldn’t be read, so it isn’t shown.")

fn refusal(text: Str) -> Notice { Notice { text, is_refusal: true } }

pub table hint(tool: Tool) -> Str {
  :raindrop => "Touch any spot to trace a raindrop, then pick a tool to catch it."
  :berm     => "A berm turns or dams water. Tap each end, or drag."
  :ditch    => "A ditch carries water to its lower end. Tap each end, or drag."
  :trap     => "A trap holds about 29 m³. Tap a stream to dig one, or drag one to move it."
  :remove   => "Tap a berm, a ditch or a trap to take it out."
}

// These three are said while his finger is still down.
pub fn of_draft(piece: Piece) -> Notice {
  Notice { text: "Lift to add this {piece.kind().name}: {size_and_time(piece)}." }
}

pub fn of_move(name: Name) -> Notice { Notice { text: "Lift to move {name} here." } }
pub fn of_objection(reason: Refusal) -> Notice { refusal(why(reason)) }

pub fn of_outcome(outcome: Outcome) -> Notice {
  claim result.is_refusal == (outcome is :refused(_))

  var text = what_happened(outcome)
  if outcome is :refused(_) | :cleared(0, _) { text.add(" Nothing was changed.") }
  Notice { text, is_refusal: outcome is :refused(_) }
}

fn what_happened(outcome: Outcome) -> Text {
  match outcome {
    :placed(name, piece) => "{name} added: {size_and_time(piece)}."
    :moved(name) => "{name} moved."
    :stayed(name) => "{name} stays where it was."
    :removed(piece) => "{piece.kind().label} removed, which frees {duration(piece.minutes())}."
    :marked(name, true) => "{name} is ticked as dug."
    :marked(name, false) => "{name} is still to dig."
    :cleared(0, _) => "Those pieces are already dug or gone."
    :cleared(_, 0) => "The site is bare again. Undo brings it all back."
    :cleared(taken, kept) =>
      "Cleared {taken.with_noun("piece", "pieces")}, and kept {kept}. Undo brings it all back."
    :undone(step) => "Undone: {taking_back(step)}."
    :refused(reason) => why(reason)
  }
}

fn taking_back(step: Step) -> Text {
  match step {
    :placing(name) => "{name} is taken out"
    :moving(name) => "{name} is moved back"
    :ticking(name) => "{name}’s tick is taken back"
    :unticking(name) => "{name} is ticked as dug again"
    :removing(name) => "{name} is back"
    :clearing(taken) => "the {taken} cleared pieces are back"
  }
}

fn why(reason: Refusal) -> Text {
  match reason {
    :blocks_road => "That would block the haul road."
    :too_short => "A line has to be at least {shortest_line_meters} m long."
    :already_there => "There’s one there already."
    :out_of_time(needed, left) => "That takes {duration(needed)}, with only {duration(left)} left."
    :gone(kind) => "Another tab has changed that {kind.name}."
    :already_dug(name) => "{name} is already dug."
  }
}
