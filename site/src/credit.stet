// Which piece gets the credit for each pond, and what it then holds and spills.
import ./drainage { Pond }
import ./earthworks
import ./figures { tenths }
import ./forecast { Forecast }
import ./grid { Patch }
import ./layout { Layout }
import ./pieces { Name, Piece }
import ./terrain { Exit }

// The position of the piece that a pond is named after. That's the deepest trap in it, which fills
// first, and otherwise whichever piece runs along the most of it.
pub fn maker_of(layout: Layout, pond: Pond) -> Int {
  positions = List.filled_by(layout.pieces.size, position => position)
  traps = positions.filter(
    position => layout.pieces[position] is :trap(center) and pond.patches.has(center.patch())
  )
  deepest = traps.min_by(position => {
    floor = layout.pieces[position].footprint()
    (not floor.has(pond.bottom()), earthworks.lowest_rim(floor))
  })

  if deepest is some(trap) { return trap }
  (reach, cuts) = (reach_of(pond), earthworks.cuts_in(layout))
  positions.max_by(position => patches_in_reach(layout.pieces[position], reach, cuts))
    else panic("the bare site has no ponds")
}

// The patches that are in a pond or beside it.
fn reach_of(pond: Pond) -> Set<Patch> { Set.of(pond.patches.flat_map(grid.neighbors)) }

// How many of a piece's patches are in a pond's reach. Nothing is left of a berm in a cut.
fn patches_in_reach(piece: Piece, reach: Set<Patch>, cuts: Set<Patch>) -> Int {
  is_berm = piece is :berm(_, _)
  piece.footprint().count(patch => reach.has(patch) and not (is_berm and cuts.has(patch)))
}

// A pond has its maker's name in the whole plan, whichever of the pieces shape the water.
pub fn pond_name(forecast: Forecast, pond: Size) -> Name {
  maker = forecast.layout.pieces[maker_of(forecast.layout, forecast.drainage.ponds[pond])]
  forecast.plan.name_of(forecast.plan.pieces.find(maker) else panic("each piece is in the plan"))
}

// The pond in a trap. There's none if a deep ditch drains it, or the forecast leaves it out.
pub fn pond_in(forecast: Forecast, piece: Piece) -> Size? {
  :trap(center) = piece else return none
  if not forecast.layout.pieces.has(piece) { return none }
  forecast.drainage.ponds.find_where(pond => pond.patches.has(center.patch()))
}

// What a piece does for the water. The volumes are in tenths of a cubic meter.
pub type Role = holds(held: Int, spilled: Int) | helps(pond: Size) | idle

// A piece holds what's in the ponds that are named after it. A spill that runs on from one of them
// into another hasn't left the piece. If they hold nothing, it helps the first pond in its reach.
pub fn role_of(forecast: Forecast, position: Int) -> Role {
  makers = forecast.drainage.ponds.map(pond => maker_of(forecast.layout, pond))
  var held = 0, spilled = 0
  for i, fill in forecast.balance.fills {
    if makers[i] != position { continue }
    held += tenths(fill.held)
    stays = ponds_below(forecast, i).any(lower => makers[lower] == position)
    if not stays { spilled += tenths(fill.spilled) }
  }

  if held > 0 { return :holds(held, spilled) }
  (piece, cuts) = (forecast.layout.pieces[position], earthworks.cuts_in(forecast.layout))
  helped =
    forecast.drainage.ponds.find_where(pond => patches_in_reach(piece, reach_of(pond), cuts) > 0)
  if helped is some(pond) { :helps(pond) } else { :idle }
}

// The ponds that a pond's spill runs into, directly or through those that spill in their turn.
fn ponds_below(forecast: Forecast, start: Size) -> List<Size> {
  var below = List<Size>(), pond = start
  while forecast.is_spilling(pond) and forecast.drainage.ponds[pond].spills_to is :pond(next) {
    below.push(next)
    pond = next
  }

  below
}

// How the water that leaves by an exit got there.
pub type Source = no_spill | partly_spills | mostly_from(pond: Size)

pub fn source_of(forecast: Forecast, exit: Exit) -> Source {
  pond = biggest_spill(forecast, exit) else return :no_spill
  is_most = forecast.balance.fills[pond].spilled * 2 > forecast.balance.escaped_to(exit)
  if is_most { :mostly_from(pond) } else { :partly_spills }
}

fn biggest_spill(forecast: Forecast, exit: Exit) -> Size? {
  var biggest: Size? = none, most = 0
  for i, pond in forecast.drainage.ponds {
    spilled = forecast.balance.fills[i].spilled
    if pond.spills_to == :exit(exit) and spilled > most { (biggest, most) = (i, spilled) }
  }

  biggest
}
