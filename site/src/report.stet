// Puts a forecast into words.
import ./credit { pond_name }
import ./figures { show_liters, show_tenths }
import ./forecast { Forecast }
import ./grid { Patch }
import ./job_words { duration }
import ./layout { Layout, MoveRefusal, Refusal, RemoveRefusal, shortest_line_meters }
import ./pieces { Kind, Piece }

pub fn headline(forecast: Forecast) -> Text {
  exit = forecast.balance.worst_exit() else return "No muddy water leaves the site."
  liters = forecast.balance.escaped_to(exit)
  opening = if forecast.scope == :as_dug { "Worst escape as dug" } else { "Worst escape" }
  water = "{opening}: {show_liters(liters)} of muddy water"
  match credit.source_of(forecast, exit) {
    :no_spill => "{water} runs straight into {exit.phrase}."
    :partly_spills => "{water} reaches {exit.phrase}."
    :mostly_from(pond) =>
      "{water} reaches {exit.phrase}, mostly spilling from {pond_name(forecast, pond)}."
  }
}

pub fn raindrop_story(forecast: Forecast, start: Patch) -> Text {
  var sink = forecast.drainage.sinks[start], passed = List<Text>()
  while sink is :pond(pond) and forecast.is_spilling(pond) {
    name = "{pond_name(forecast, pond)}"
    if not passed.has(name) { passed.push(name) }
    sink = forecast.drainage.ponds[pond].spills_to
  }

  // The story has to fit the strip under the map.
  if passed.size > 3 {
    passed = [passed[0], "{passed.size - 2} others", passed[passed.size - 1]]
  }

  spills = if passed.is_empty() { "" } else { "spills from {passed.join(", then ")}, and " }
  match sink {
    :pond(pond) => "This raindrop {spills}is held by {pond_name(forecast, pond)}."
    :exit(exit) if passed.is_empty() => "This raindrop runs straight into {exit.phrase}."
    :exit(exit) => "This raindrop {spills}reaches {exit.phrase}."
  }
}

pub fn cleared(taken: Int, left: Layout) -> Text {
  if taken == 0 {
    return "Those pieces are already dug or gone. Nothing was changed."
  }

  if left.pieces.is_empty() { return "The site is bare again. Undo brings it all back." }
  "Cleared {taken.with_noun("piece", "pieces")}, and kept {left.pieces.size}. Undo brings it all back."
}

// What an Undo did. Each piece has its name from the layout that it's in.
pub fn undone(was: Layout, now: Layout) -> Text {
  if was.pieces.find_where(piece => not now.pieces.has(piece)) is some(position) {
    outcome = if now.pieces.size == was.pieces.size { "moved back" } else { "taken out" }
    return "Undone: {was.name_of(position)} is {outcome}."
  }

  for position, piece in now.pieces {
    match (was.dug.has(piece), now.dug.has(piece)) {
      (true, false) => return "Undone: {now.name_of(position)}’s tick is taken back."
      (false, true) => return "Undone: {now.name_of(position)} is ticked as dug again."
      else => {}
    }
  }

  restored = now.pieces.size - was.pieces.size
  if restored > 1 { return "Undone: the {restored} cleared pieces are back." }

  position = now.pieces.find_where(piece => not was.pieces.has(piece))
    else panic("every step changes the layout")
  "Undone: {now.name_of(position)} is back."
}

pub fn performance(forecast: Forecast, position: Int) -> Text {
  match credit.role_of(forecast, position) {
    :holds(held, 0) => "Holds {show_tenths(held)}."
    :holds(held, spilled) => "Holds {show_tenths(held)} and spills {show_tenths(spilled)}."
    :helps(pond) => "Works with {pond_name(forecast, pond)}."
    :idle => "Holds no water of its own."
  }
}

pub fn refusal(reason: Refusal) -> Text {
  match reason {
    :blocks_road => "That would block the haul road."
    :too_short => "A line has to be at least {shortest_line_meters} m long."
    :already_there => "There’s one there already."
    :out_of_time(needed, left) => "That takes {duration(needed)}, with only {duration(left)} left."
  }
}

pub fn move_refusal(layout: Layout, reason: MoveRefusal) -> Text {
  match reason {
    :gone => changed_elsewhere(:trap)
    :already_dug(position) => already_dug(layout, position)
    :no_room(obstacle) => refusal(obstacle)
  }
}

pub fn remove_refusal(layout: Layout, piece: Piece, reason: RemoveRefusal) -> Text {
  match reason {
    :gone => changed_elsewhere(piece.kind())
    :already_dug(position) => already_dug(layout, position)
  }
}

pub fn changed_elsewhere(kind: Kind) -> Text { "Another tab has changed that {kind.name}." }

fn already_dug(layout: Layout, position: Int) -> Text {
  "{layout.name_of(position)} is already dug."
}

pub fn fullness(forecast: Forecast, pond: Size) -> Text {
  if forecast.is_spilling(pond) { return "Spills" }
  "{forecast.balance.fills[pond].held * 100 / forecast.drainage.ponds[pond].capacity}%"
}
