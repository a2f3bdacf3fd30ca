// Puts a forecast into words.
import ./drainage { Pond }
import ./earthworks
import ./figures { show_liters, show_tenths, tenths }
import ./forecast { Forecast }
import ./grid { Patch, Spot }
import ./layout { Layout, MoveRefusal, Refusal, RemoveRefusal, shortest_line_meters }
import ./pieces { Kind, Piece }
import ./terrain { Exit }

pub fn headline(forecast: Forecast) -> Text {
  exit = forecast.balance.worst_exit() else return "No muddy water leaves the site."
  liters = forecast.balance.escaped_to(exit)
  opening = if forecast.scope == :as_dug { "Worst escape as dug" } else { "Worst escape" }
  water = "{opening}: {show_liters(liters)} of muddy water"
  pond = biggest_spill(forecast, exit) else return "{water} runs straight into {exit.phrase}."
  if forecast.balance.fills[pond].spilled * 2 <= liters { return "{water} reaches {exit.phrase}." }
  "{water} reaches {exit.phrase}, mostly spilling from {pond_name(forecast, pond)}."
}

fn biggest_spill(forecast: Forecast, exit: Exit) -> Size? {
  var biggest: Size? = none, most = 0
  for i, pond in forecast.drainage.ponds {
    spilled = forecast.balance.fills[i].spilled
    if pond.spills_to == :exit(exit) and spilled > most { (biggest, most) = (i, spilled) }
  }

  biggest
}

pub fn raindrop_story(forecast: Forecast, start: Patch) -> Text {
  var sink = forecast.drainage.sinks[start], passed = List<Text>()
  while sink is :pond(pond) and forecast.is_spilling(pond) {
    name = pond_name(forecast, pond)
    if not passed.has(name) { passed.push(name) }
    sink = forecast.drainage.ponds[pond].spills_to
  }

  // The story has to fit the strip under the map.
  if passed.size > 3 {
    passed = [passed[0], "{passed.size - 2} others", passed[passed.size - 1]]
  }

  spills = if passed.is_empty() { "" } else { "spills from {passed.join(", then ")}, and " }
  match sink {
    :pond(pond) => "This raindrop {spills}is held by {pond_name(forecast, pond)}."
    :exit(exit) if passed.is_empty() => "This raindrop runs straight into {exit.phrase}."
    :exit(exit) => "This raindrop {spills}reaches {exit.phrase}."
  }
}

pub fn piece_name(layout: Layout, position: Int) -> Text {
  "{layout.pieces[position].kind().label} {layout.number_of(position)}"
}

pub fn cleared(taken: Int, left: Layout) -> Text {
  if taken == 0 {
    return "Those pieces are already dug or gone. Nothing was changed."
  }

  if left.pieces.is_empty() { return "The site is bare again. Undo brings it all back." }
  "Cleared {taken.with_noun("piece", "pieces")}, and kept {left.pieces.size}. Undo brings it all back."
}

// What an Undo did. Each piece has its name from the layout that it's in.
pub fn undone(was: Layout, now: Layout) -> Text {
  if was.pieces.find_where(piece => not now.pieces.has(piece)) is some(position) {
    outcome = if now.pieces.size == was.pieces.size { "moved back" } else { "taken out" }
    return "Undone: {piece_name(was, position)} is {outcome}."
  }

  for position, piece in now.pieces {
    match (was.dug.has(piece), now.dug.has(piece)) {
      (true, false) => return "Undone: {piece_name(now, position)}’s tick is taken back."
      (false, true) => return "Undone: {piece_name(now, position)} is ticked as dug again."
      else => {}
    }
  }

  restored = now.pieces.size - was.pieces.size
  if restored > 1 { return "Undone: the {restored} cleared pieces are back." }

  position = now.pieces.find_where(piece => not was.pieces.has(piece))
    else panic("every step changes the layout")
  "Undone: {piece_name(now, position)} is back."
}

pub fn size_and_time(piece: Piece) -> Text {
  side = pieces.trap_meters
  size = if piece is :trap(_) { "{side} × {side} m" } else { "{piece.meters()} m" }
  "{size}, {duration(piece.minutes())}"
}

// Where the driver sets out a piece, with a line for each peg.
pub fn pegs(piece: Piece) -> List<Text> {
  (from, to) = piece.ends()
  match piece.kind() {
    :trap => ["Center: {from_fences(from)}."]
    :berm => ["One end: {from_fences(from)}.", "Other end: {from_fences(to)}."]
    :ditch => {
      runs_forward = earthworks.is_upper_end(from.patch(), to.patch())
      (upper, lower) = if runs_forward { (from, to) } else { (to, from) }
      ["Upper end: {from_fences(upper)}.", "Lower end: {from_fences(lower)}."]
    }
  }
}

fn from_fences(spot: Spot) -> Text {
  across = from_nearer(spot.center().x, grid.site_width, "west", "east")
  "{across} fence, {from_nearer(spot.center().y, grid.site_height, "north", "south")}"
}

// `meters` is from the first of two fences that are `span` apart, and a tie goes to that one.
fn from_nearer(meters: F64, span: F64, first: Str, second: Str) -> Text {
  (away, fence) = if meters <= span - meters { (meters, first) } else { (span - meters, second) }
  "{away.to_fixed(0)} m from the {fence}"
}

pub fn height_or_depth(piece: Piece) -> Text {
  changes = earthworks.changes_by(piece).map(millimeters => millimeters.abs().ceil_div(10))
  along = piece.footprint().map(patch => changes[patch]).sorted()
  (least, most) = (along[0], along[along.size - 1])
  match piece {
    :berm(_, _) => "{most} cm high."
    :ditch(_, _) if least == most => "{most} cm deep."
    :ditch(_, _) => "{least} to {most} cm deep."
    :trap(center) => "{changes[center.patch()]} cm deep at its center."
  }
}

// What the ponds that are named after a piece do with their water. A spill that runs on from one of
// them into another hasn't left the piece.
pub fn performance(forecast: Forecast, position: Int) -> Text {
  makers = forecast.drainage.ponds.map(pond => maker_of(forecast.layout, pond))
  var held = 0, spilled = 0
  for i, fill in forecast.balance.fills {
    if makers[i] != position { continue }
    held += tenths(fill.held)
    stays = ponds_below(forecast, i).any(lower => makers[lower] == position)
    if not stays { spilled += tenths(fill.spilled) }
  }

  if held == 0 {
    return supporting_role(forecast, forecast.layout.pieces[position])
  }

  if spilled == 0 { return "Holds {show_tenths(held)}." }
  "Holds {show_tenths(held)} and spills {show_tenths(spilled)}."
}

// The ponds that a pond's spill runs into, directly or through those that spill in their turn.
fn ponds_below(forecast: Forecast, start: Size) -> List<Size> {
  var below = List<Size>(), pond = start
  while forecast.is_spilling(pond) and forecast.drainage.ponds[pond].spills_to is :pond(next) {
    below.push(next)
    pond = next
  }

  below
}

fn supporting_role(forecast: Forecast, piece: Piece) -> Text {
  cuts = earthworks.cuts_in(forecast.layout)
  pond = forecast.drainage.ponds.find_where(pond => contact(piece, reach_of(pond), cuts) > 0)
    else return "Holds no water of its own."
  "Works with {pond_name(forecast, pond)}."
}

pub fn duration(minutes: Int) -> Text {
  match (minutes / 60, minutes % 60) {
    (0, rest) => "{rest} min"
    (hours, 0) => "{hours} h"
    (hours, rest) => "{hours} h {rest} min"
  }
}

// Splits text at its spaces, except for those that follow a number.
pub fn phrases(text: Str) -> List<Text> {
  var found = List<Text>(), follows_number = false
  for word in text.words() {
    if follows_number { found[found.size - 1].add(" {word}") } else { found.push(word) }
    follows_number = word[word.size - 1].is_digit()
  }

  found
}

pub fn refusal(reason: Refusal) -> Text {
  match reason {
    :blocks_road => "That would block the haul road."
    :too_short => "A line has to be at least {shortest_line_meters} m long."
    :already_there => "There’s one there already."
    :out_of_time(needed, left) => "That takes {duration(needed)}, with only {duration(left)} left."
  }
}

pub fn move_refusal(layout: Layout, reason: MoveRefusal) -> Text {
  match reason {
    :gone => changed_elsewhere(:trap)
    :already_dug(position) => already_dug(layout, position)
    :no_room(obstacle) => refusal(obstacle)
  }
}

pub fn remove_refusal(layout: Layout, piece: Piece, reason: RemoveRefusal) -> Text {
  match reason {
    :gone => changed_elsewhere(piece.kind())
    :already_dug(position) => already_dug(layout, position)
  }
}

pub fn changed_elsewhere(kind: Kind) -> Text { "Another tab has changed that {kind.name}." }

fn already_dug(layout: Layout, position: Int) -> Text {
  "{piece_name(layout, position)} is already dug."
}

// The pond in a trap. There's none if a deep ditch drains it, or the forecast leaves it out.
pub fn pond_in(forecast: Forecast, piece: Piece) -> Size? {
  :trap(center) = piece else return none
  if not forecast.layout.pieces.has(piece) { return none }
  forecast.drainage.ponds.find_where(pond => pond.patches.has(center.patch()))
}

pub fn fullness(forecast: Forecast, pond: Size) -> Text {
  if forecast.is_spilling(pond) { return "Spills" }
  "{forecast.balance.fills[pond].held * 100 / forecast.drainage.ponds[pond].capacity}%"
}

fn pond_name(forecast: Forecast, pond: Size) -> Text {
  piece_name(forecast.plan, maker_in_plan(forecast, pond))
}

// Where a pond's maker is in the whole plan, whichever of the pieces shape the water.
pub fn maker_in_plan(forecast: Forecast, pond: Size) -> Int {
  maker = maker_of(forecast.layout, forecast.drainage.ponds[pond])
  forecast.plan.pieces.find(forecast.layout.pieces[maker]) else panic("each piece is in the plan")
}

// The position of the piece that a pond is named after. That's the deepest trap in it, which fills
// first, and otherwise whichever piece runs along the most of it.
pub fn maker_of(layout: Layout, pond: Pond) -> Int {
  positions = List.filled_by(layout.pieces.size, position => position)
  traps = positions.filter(
    position => layout.pieces[position] is :trap(center) and pond.patches.has(center.patch())
  )
  deepest = traps.min_by(position => {
    floor = layout.pieces[position].footprint()
    (not floor.has(pond.bottom()), earthworks.lowest_rim(floor))
  })

  if deepest is some(trap) { return trap }
  (reach, cuts) = (reach_of(pond), earthworks.cuts_in(layout))
  positions.max_by(position => contact(layout.pieces[position], reach, cuts))
    else panic("the bare site has no ponds")
}

// The patches that are in a pond or beside it.
fn reach_of(pond: Pond) -> Set<Patch> { Set.of(pond.patches.flat_map(grid.neighbors)) }

// How many of a piece's patches are in a pond's reach. Nothing is left of a berm in a cut.
fn contact(piece: Piece, reach: Set<Patch>, cuts: Set<Patch>) -> Int {
  is_berm = piece is :berm(_, _)
  piece.footprint().count(patch => reach.has(patch) and not (is_berm and cuts.has(patch)))
}
