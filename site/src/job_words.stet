// Puts a job into words: its size, its time, its pegs and its depth.
import ./grid { Spot }
import ./pieces { Piece }
import ./setting_out

pub fn size_and_time(piece: Piece) -> Text {
  side = pieces.trap_meters
  size = if piece is :trap(_) { "{side} × {side} m" } else { "{piece.meters()} m" }
  "{size}, {duration(piece.minutes())}"
}

pub fn duration(minutes: Int) -> Text {
  match (minutes / 60, minutes % 60) {
    (0, rest) => "{rest} min"
    (hours, 0) => "{hours} h"
    (hours, rest) => "{hours} h {rest} min"
  }
}

// There's a line for each peg.
pub fn pegs(piece: Piece) -> List<Text> {
  (first, second) = setting_out.ends_in_order(piece)
  match piece.kind() {
    :trap => ["Center: {from_fences(first)}."]
    :berm => ["One end: {from_fences(first)}.", "Other end: {from_fences(second)}."]
    :ditch => ["Upper end: {from_fences(first)}.", "Lower end: {from_fences(second)}."]
  }
}

fn from_fences(spot: Spot) -> Text {
  (across, down) = setting_out.from_fences(spot)
  "{across.meters.to_fixed(0)} m from the {across.fence.name} fence, "
    + "{down.meters.to_fixed(0)} m from the {down.fence.name}"
}

pub fn height_or_depth(piece: Piece) -> Text {
  match setting_out.level_of(piece) {
    :high(height) => "{height} cm high."
    :deep(least, most) if least == most => "{most} cm deep."
    :deep(least, most) => "{least} to {most} cm deep."
    :deep_at_center(depth) => "{depth} cm deep at its center."
  }
}

// Splits text at its spaces, except for those that follow a number.
pub fn phrases(text: Str) -> List<Text> {
  var found = List<Text>(), follows_number = false
  for word in text.words() {
    if follows_number { found[found.size - 1].add(" {word}") } else { found.push(word) }
    follows_number = word[word.size - 1].is_digit()
  }

  found
}
