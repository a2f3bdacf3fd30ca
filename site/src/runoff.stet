// What becomes of a storm's rain. Water is counted in whole liters, so none is lost to rounding.
import json { Json }
import ./drainage { Drainage, Sink }
import ./grid { Patch }
import ./terrain { Exit }

// A depth of rain, in millimeters. Each is a liter on a square meter.
pub type Rain = Int where 0 <= it <= 60

pub table Storm | label: Str | rain: Rain {
  shower        | "Shower"   | 10
  steady        | "Steady"   | 20
  heavy         | "Heavy"    | 35
  deluge        | "Deluge"   | 60
}

pub Storm is Json

// A surface takes in the first few millimeters, and then sheds a share of the rest.
pub table Surface | soaks_first: Rain | sheds_percent: u8 {
  soil            | 5                 | 60
  road            | 1                 | 90
}

pub fn liters_shed(patch: Patch, rain: Rain) -> Int {
  claim 0 <= result <= rain * grid.patch_area - least_soaked(rain)

  surface = if terrain.is_road(patch) { Surface.road } else { Surface.soil }
  max(rain - surface.soaks_first, 0) * grid.patch_area * surface.sheds_percent / 100
}

pub data Fill { held: Int = 0, spilled: Int = 0 }

// `fills` has an item for each pond, and `escaped` for each exit.
pub data Balance { soaked: Int, fills: List<Fill>, escaped: List<Int> }

pub fn liters_falling(rain: Rain) -> Int { rain * grid.patch_area * grid.site_patches.size }

pub fn Balance.held(self) -> Int { @fills.sum(fill => fill.held) }
pub fn Balance.escaped_to(self, exit: Exit) -> Int { @escaped[Int(exit)] }

pub fn balance_of(drainage: Drainage, rain: Rain) -> Balance {
  claim result.fills.size == drainage.ponds.size and result.escaped.size == Exit.all.size

  // Every liter that falls on the site's 7,000 square meters is soaked in, held or gone.
  claim result.total() == rain * 7000
  claim result.is_never_negative()

  // The total can't be met by calling runoff soaked in.
  claim result.soaked == rain * 7000 - grid.site_patches.sum(patch => liters_shed(patch, rain))
  claim result.soaked >= least_soaked(rain) * 1750

  // No pond holds more than it can, and none spills until it's full.
  claim every i, pond in drainage.ponds { result.fills[i].fits(pond.capacity) }

  var balance = Balance {
    soaked: 0,
    fills: List.filled(drainage.ponds.size, Fill {}),
    escaped: List.filled(Exit.all.size, 0),
  }

  for done, patch in grid.site_patches {
    invariant balance.total() == rain * grid.patch_area * done
    invariant balance.soaked
      == balance.total() - grid.site_patches[..done].sum(earlier => liters_shed(earlier, rain))
    invariant balance.soaked >= least_soaked(rain) * done

    shed = liters_shed(patch, rain)
    balance.soaked += rain * grid.patch_area - shed
    balance.pour(drainage.sinks[patch], shed)
  }

  // The upper ponds go first, so each has all of its water by the time that it spills.
  for i, pond in reverse drainage.ponds {
    // Spilling only moves water.
    invariant balance.total() == rain * 7000

    arrived = balance.fills[i].held
    spilled = max(arrived - pond.capacity, 0)
    balance.fills[i] = Fill { held: arrived - spilled, spilled }
    balance.pour(pond.spills_to, spilled)
  }

  balance
}

fn Balance.pour(edit self, sink: Sink, liters: Int) {
  match sink {
    :pond(index) => @fills[index].held += liters
    :exit(exit) => @escaped[Int(exit)] += liters
  }
}

// In a tie, the more sensitive exit is the worse one.
pub fn Balance.worst_exit(self) -> Exit? {
  require @escaped.size == Exit.all.size
  claim (result is none) == every exit: Exit { @escaped_to(exit) <= 0 }
  claim if result is some(worst) {
    every exit: Exit { @escaped_to(exit) <= @escaped_to(worst) }
  }

  var worst = Exit.creek
  for exit in Exit.all {
    if @escaped_to(exit) > @escaped_to(worst) { worst = exit }
  }

  if @escaped_to(worst) > 0 { worst } else { none }
}

pub spec fn Balance.total(self) -> Int { @soaked + @fills.sum(fill => fill.held) + @escaped.sum() }

pub spec fn Balance.is_never_negative(self) -> Bool {
  @soaked >= 0
    and (every fill in @fills { fill.held >= 0 and fill.spilled >= 0 })
    and (every liters in @escaped { liters >= 0 })
}

pub spec fn Balance.accounts_for(self, rain: Rain) -> Bool {
  @total() == rain * 7000
    and @is_never_negative()
    and @escaped.size == Exit.all.size
    and @soaked >= least_soaked(rain) * 1750
}

// Even a patch of road takes in its first five liters, which leaves the figures room for rounding.
pub spec fn least_soaked(rain: Rain) -> Int { min(rain * grid.patch_area, 5) }

pub spec fn Fill.fits(self, capacity: Int) -> Bool {
  @held <= capacity and (@spilled == 0 or @held == capacity)
}
