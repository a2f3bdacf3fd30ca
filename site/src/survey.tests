import ./drainage { Sink }
import ./earthworks { ground_with }
import ./pieces { Piece }
import ./samples { berm, ditch, layout_of, layout_trying, patch_near, trap }
import ./terrain

fn drainage_with(wanted: [Piece]) -> Drainage { drainage_of(ground_with(layout_of(wanted))) }

fn sink_at(wanted: [Piece], x: F64, y: F64) -> Sink {
  drainage_with(wanted).sinks[patch_near(x, y)]
}

test "the bare site has no ponds, and a gully to each exit" {
  expect drainage_with([]).ponds.is_empty()
  expect sink_at([], 81, 51) == :exit(:creek)
  expect sink_at([], 79, 11) == :exit(:wetland)
  expect sink_at([], 33, 51) == :exit(:drain)
  expect sink_at([], 17, 19) == :exit(:gardens)
}

test "a trap holds 6 m by 6 m by 0.8 m" {
  expect drainage_with([each(trap(27, 61), trap(91, 59), trap(3, 3))]).ponds
      .map(pond => pond.capacity)
    == [28_800]
}

test "an upper trap spills into a lower one" {
  ponds = drainage_with([trap(81, 51), trap(91, 59)]).ponds
  expect ponds.map(pond => pond.bottom()) == [patch_near(91, 59), patch_near(81, 51)]
  expect ponds.map(pond => pond.spills_to) == [Sink.exit(:creek), Sink.pond(0)]
}

test "a berm across a gully makes a pond above it" {
  dam = [berm(15, 59, 41, 65)]
  expect sink_at(dam, 33, 51) == :pond(0)
  expect sink_at(dam, 25, 67) == :exit(:drain)
}

test "a ditch takes water to a trap that it would have missed" {
  expect sink_at([trap(27, 63)], 47, 63) == :exit(:drain)
  expect sink_at([trap(27, 63), ditch(49, 67, 27, 63)], 47, 63) == :pond(0)
}

// The level at which water would stand on each patch, found slowly by letting a deep flood drain.
fn standing_levels(ground: [Int]) -> List<Int> {
  var levels =
    grid.all_patches.map(patch => if grid.is_on_site(patch) { 99_000 } else { ground[patch] })
  loop {
    before = copy levels
    for patch in grid.site_patches {
      for next in grid.neighbors(patch) {
        levels[patch] = min(levels[patch], max(ground[patch], levels[next]))
      }
    }

    if levels == before { return levels }
  }
}

test "ponds hold what a slow model says, and never cover the road" (wanted: List<Piece>) {
  set_time_limit(120s)
  ground = ground_with(layout_trying(wanted))
  levels = standing_levels(ground)
  for pond in drainage_of(ground).ponds {
    expect pond.capacity == 4 * pond.patches.sum(patch => levels[patch] - ground[patch])
    expect ground[pond.lip()] == levels[pond.bottom()]
    expect not pond.patches.any(terrain.is_road)
  }
}

test "every patch drains to a neighbor, and never uphill unless it's under water" (
  wanted: List<Piece>,
) {
  set_time_limit(120s)
  ground = ground_with(layout_trying(wanted))
  (found, levels) = (drainage_of(ground), standing_levels(ground))
  expect found.uphill_order.sorted() == grid.site_patches
  for patch in grid.site_patches {
    if found.next[patch] is some(next) {
      expect grid.neighbors(patch).has(next) and levels[next] <= levels[patch]
      expect found.sinks[patch] == found.sinks[next]
    } else {
      expect found.sinks[patch] is :pond(index) and found.ponds[index].bottom() == patch
    }
  }
}

// The slow model's hollows, each as the patches under one sheet of water.
fn hollows(ground: [Int], levels: [Int]) -> List<List<Patch>> {
  var found = List<List<Patch>>()
  var wet = Set.of(grid.site_patches.filter(patch => levels[patch] > ground[patch]))
  for start in grid.site_patches {
    var hollow = List<Patch>(), waiting: List<Patch> = [start]
    while waiting.pop() is some(patch) {
      if not wet.has(patch) { continue }
      _ = wet.swap_remove(patch)
      hollow.push(patch)
      waiting.extend(grid.neighbors(patch))
    }

    if not hollow.is_empty() { found.push(hollow.sorted()) }
  }

  found
}

fn expect_every_pond_is_found(ground: [Int]) {
  levels = standing_levels(ground)
  large = hollows(ground, levels)
    .filter(hollow => 4 * hollow.sum(patch => levels[patch] - ground[patch]) >= 1500)
  expect drainage_of(ground).ponds.map(pond => pond.patches.sorted()).sorted() == large.sorted()
}

test "on a crowded site, the ponds are exactly the hollows of 1.5 m³ or more" (seed: u32) {
  set_time_limit(120s)
  expect_every_pond_is_found(ground_with(samples.crowded_layout(seed)))
}

test "a hollow as wide as the site is one pond" {
  basin = grid.all_patches.map(patch => if grid.is_on_site(patch) { 40_000 } else { 40_100 })
  expect drainage_of(basin).ponds.map(pond => pond.capacity) == [700_000]
  expect_every_pond_is_found(basin)
}

test "a hollow of just 1.5 m³ is a pond, and one that's a millimeter shallower isn't" {
  (depth, ponds) = each((375, 1), (374, 0))
  var ground = List.filled(grid.patch_count, 40_000)
  ground[patch_near(21, 21)] -= depth
  expect drainage_of(ground).ponds.size == ponds
}
