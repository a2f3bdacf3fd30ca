// All that one storm would do to one layout.
import ./drainage { Drainage, Sink }
import ./earthworks
import ./grid { Patch }
import ./layout { Layout }
import ./pieces { Piece }
import ./runoff { Balance, Rain }
import ./survey
import ./terrain { Exit }

// Which of a plan's pieces the rain falls on.
pub table Scope | label: Str {
  whole_plan    | "Whole plan"
  as_dug        | "As dug"
}

// Only this file can make or change one, so no view can pair a layout with another one's water.
pub type Forecast {
  // All the pieces, which is where they get their names.
  pub readonly plan: Layout,
  pub readonly scope: Scope,
  // The pieces that shape the water.
  pub readonly layout: Layout,
  pub readonly rain: Rain,
  pub readonly drainage: Drainage,
  pub readonly balance: Balance,
}
  claim @drainage == survey.drainage_of(earthworks.ground_with(@layout))
  claim @balance == runoff.balance_of(@drainage, @rain)
  claim @balance.accounts_for(@rain)
  claim @balance.fills.size == @drainage.ponds.size
  claim every i, pond in @drainage.ponds { @balance.fills[i].fits(pond.capacity) }

pub fn Forecast.new(plan: Layout, rain: Rain, scope: Scope = :whole_plan) -> Forecast {
  claim result.plan == plan and result.rain == rain and result.scope == scope
  claim match scope {
    :whole_plan => result.layout == plan
    :as_dug => result.layout.pieces == plan.pieces.filter(piece => plan.dug.has(piece))
  }

  layout = if scope == :as_dug { plan.only(plan.dug) } else { plan }
  drainage = survey.drainage_of(earthworks.ground_with(layout))
  balance = runoff.balance_of(drainage, rain)
  Forecast { plan, scope, layout, rain, drainage, balance }
}

// Where a patch's runoff ends up. If it `spills`, it's caught, but the ponds overflow to that exit.
pub type Fate = held | spills(Exit) | escapes(Exit)

pub fn Forecast.fate_of(self, patch: Patch) -> Fate {
  first = @drainage.sinks[patch]
  :exit(exit) = @last_stop(first) else return :held
  if first is :pond(_) { :spills(exit) } else { :escapes(exit) }
}

// Follows the overflow until it comes to an exit, or to a pond that keeps it.
fn Forecast.last_stop(self, first: Sink) -> Sink {
  var sink = first
  while sink is :pond(index) and @is_spilling(index) { sink = @drainage.ponds[index].spills_to }
  sink
}

pub fn Forecast.is_spilling(self, pond: Size) -> Bool { @balance.fills[pond].spilled > 0 }

// The patches that the storm's last raindrop would cross, if it fell on `start`.
pub fn Forecast.trace(self, start: Patch) -> List<Patch> {
  var path: List<Patch> = [start]
  loop {
    here = path[path.size - 1]
    if @drainage.next[here] is some(next) {
      path.push(next)
    } else if @drainage.sinks[here] is :pond(index) and @is_spilling(index) {
      path.extend(@drainage.ponds[index].way_out[1..])
    } else {
      return path
    }
  }
}

// How many liters run over each patch.
pub fn Forecast.flows(self) -> List<Int> {
  var liters = List.filled(grid.patch_count, 0)
  for patch in reverse @drainage.uphill_order {
    liters[patch] += runoff.liters_shed(patch, @rain)
    if @drainage.next[patch] is some(next) {
      liters[next] += liters[patch]
    } else if @drainage.sinks[patch] is :pond(index) {
      liters[@drainage.ponds[index].lip()] += @balance.fills[index].spilled
    }
  }

  liters
}

// Removing a piece as the page does gives the very forecast of a layout that never had it, whatever
// was placed before it or since.
pub proof fn removal_leaves_no_trace(
  layout: Layout,
  never_had_it: Layout,
  position: Size,
  piece: Piece,
  rain: Rain,
) {
  require position <= never_had_it.pieces.size
  require layout.pieces
    == never_had_it.pieces[..position] + [piece] + never_had_it.pieces[position..]
  require layout.dug == never_had_it.dug and not layout.dug.has(piece)
  claim Forecast(layout.without(piece), rain) == Forecast(never_had_it, rain)
}

// "As dug" gives the very water of a layout that has just the dug pieces.
pub proof fn planned_pieces_leave_no_trace(plan: Layout, just_dug: Layout, rain: Rain) {
  require just_dug.pieces == plan.pieces.filter(piece => plan.dug.has(piece))
  claim if Forecast(plan, rain, scope: :as_dug) returns shown {
    if Forecast(just_dug, rain) returns alone {
      shown.drainage == alone.drainage and shown.balance == alone.balance
    }
  }
}
