// What the strip under the map says.
import ./job_words { duration, size_and_time }
import ./layout { Refusal, shortest_line_meters }
import ./outcome { Outcome, Step }

// A refusal is shown as a warning.
pub data Notice { text: Text, is_refusal: Bool = false }

pub fn of_outcome(outcome: Outcome) -> Notice {
  claim result.is_refusal == (outcome is :refused(_))

  said = what_happened(outcome)
  Notice {
    text: if outcome is :refused(_) | :cleared(0, _) {
      "{said} Nothing was changed."
    } else {
      said
    },
    is_refusal: outcome is :refused(_),
  }
}

fn what_happened(outcome: Outcome) -> Text {
  match outcome {
    :placed(name, piece) => "{name} added: {size_and_time(piece)}."
    :moved(name) => "{name} moved."
    :stayed(name) => "{name} stays where it was."
    :removed(piece) => "{piece.kind().label} removed, which frees {duration(piece.minutes())}."
    :marked(name, true) => "{name} is ticked as dug."
    :marked(name, false) => "{name} is still to dig."
    :cleared(0, _) => "Those pieces are already dug or gone."
    :cleared(_, 0) => "The site is bare again. Undo brings it all back."
    :cleared(taken, kept) =>
      "Cleared {taken.with_noun("piece", "pieces")}, and kept {kept}. Undo brings it all back."
    :undone(step) => "Undone: {taking_back(step)}."
    :refused(reason) => why(reason)
  }
}

fn taking_back(step: Step) -> Text {
  match step {
    :placing(name) => "{name} is taken out"
    :moving(name) => "{name} is moved back"
    :ticking(name) => "{name}’s tick is taken back"
    :unticking(name) => "{name} is ticked as dug again"
    :removing(name) => "{name} is back"
    :clearing(taken) => "the {taken} cleared pieces are back"
  }
}

// What's said while his finger is still down.
pub fn of_objection(reason: Refusal) -> Notice { Notice { text: why(reason), is_refusal: true } }

fn why(reason: Refusal) -> Text {
  match reason {
    :blocks_road => "That would block the haul road."
    :too_short => "A line has to be at least {shortest_line_meters} m long."
    :already_there => "There’s one there already."
    :out_of_time(needed, left) => "That takes {duration(needed)}, with only {duration(left)} left."
    :gone(kind) => "Another tab has changed that {kind.name}."
    :already_dug(name) => "{name} is already dug."
  }
}
