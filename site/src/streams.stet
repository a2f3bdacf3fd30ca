// The shapes that water makes on the map.
import ./drainage { Drainage }
import ./earthworks
import ./forecast { Forecast }
import ./geometry { Point }
import ./grid { Patch }
import ./outlines { Loop }

// Lines along all the patches that carry at least this many liters, each running downhill.
pub fn carrying(drainage: Drainage, flows: [Int], least: Int) -> List<List<Point>> {
  var lines = List<List<Point>>(), drawn = Set<Patch>()
  for head in reverse drainage.uphill_order {
    if flows[head] < least or drawn.has(head) { continue }
    var line: List<Point> = [eased(drainage, head)], here = head
    while not drawn.has(here) and drainage.next[here] is some(next) {
      drawn.add(here)
      line.push(eased(drainage, next))
      here = next
    }

    if line.size > 1 { lines.push(line) }
  }

  lines
}

// Leaning toward the next patch takes the grid's steps out of a stream, and branches still meet.
fn eased(drainage: Drainage, patch: Patch) -> Point {
  grid.center_of(patch).toward(grid.center_of(drainage.next[patch] else patch), 0.5)
}

// Where a stream crosses the fence, and which way it's heading, clockwise from east.
pub data Outfall { at: Point, degrees: F64, liters: Int }

pub fn outfalls(flows: [Int], least: Int) -> List<Outfall> {
  grid.all_patches
    .filter(patch => not grid.is_on_site(patch) and flows[patch] >= least)
    .map(patch => {
      at = grid.center_of(patch)
      outward = at - grid.Spot.nearest(at).center()
      Outfall { at, degrees: outward.y.atan2(outward.x).to_degrees(), liters: flows[patch] }
    })
}

// The edges of the standing water. Each pond fills from its lowest ground up.
pub fn shorelines(forecast: Forecast) -> List<Loop> {
  ground = earthworks.ground_with(forecast.layout)
  var wet = Set<Patch>()
  for i, pond in forecast.drainage.ponds {
    var heights_below = 0
    for count_below, patch in pond.patches.sorted_by(patch => ground[patch]) {
      liters_below = (count_below * ground[patch] - heights_below) * grid.patch_area
      if liters_below < forecast.balance.fills[i].held { wet.add(patch) }
      heights_below += ground[patch]
    }
  }

  outlines.around(patch => wet.has(patch))
}
