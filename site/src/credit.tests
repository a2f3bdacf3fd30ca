import random
import ./geometry { Point }
import ./report { headline, performance, raindrop_story }
import ./runoff
import ./samples { berm, ditch, layout_of, patch_near, trap }

test "the headline blames a trap only if most of the escape spills from it" {
  others = [trap(27, 67), trap(3, 25), trap(97, 11)]
  expect headline(Forecast(layout_of(others + [trap(97, 63)]), 60))
    == "Worst escape: 43.1 m³ of muddy water reaches the creek, mostly spilling from Trap 4."
  high_up = Forecast(layout_of(others + [trap(79, 51)]), 60)
  expect high_up.balance.fills.all(fill => fill.spilled > 0)
  expect headline(high_up) == "Worst escape: 43.1 m³ of muddy water reaches the creek."
}

test "a pond is named after its trap, or else the piece that holds it back" {
  expect "{pond_name(Forecast(layout_of([ditch(49, 67, 27, 63), trap(27, 63)]), 35), 0)}"
    == "Trap 1"
  expect "{pond_name(Forecast(layout_of([berm(41, 9, 47, 9), berm(15, 59, 41, 65)]), 35), 0)}"
    == "Berm 2"
}

test "of two traps that share a pond, the one with the water in it is said to hold it" {
  (forecast, start) = (Forecast(layout_of([trap(89, 57), trap(95, 61)]), 10), patch_near(75, 45))
  expect forecast.trace(start).last() == patch_near(95, 61)
  expect raindrop_story(forecast, start) == "This raindrop is held by Trap 2."
  expect [0, 1].map(position => performance(forecast, position))
    == ["Works with Trap 2.", "Holds 7.1 m³."]
}

test "a berm that backs water up into a trap is said to work with it" {
  forecast = Forecast(layout_of([trap(85, 55), berm(87, 69, 99, 53)]), 35)
  expect forecast.balance.held() > 28_800
  expect performance(forecast, 0) == "Holds {figures.show_liters(forecast.balance.held())}."
  expect performance(forecast, 1) == "Works with Trap 1."
}

test "what spills from one of a berm's ponds into another isn't counted twice" {
  forecast = Forecast(layout_of([berm(1, 5, 41, 15)]), 60)
  expect forecast.balance.fills.map(fill => (fill.held, fill.spilled))
    == [(2752, 8804), (4152, 7596)]
  expect forecast.drainage.ponds[1].spills_to == :pond(0)
  expect performance(forecast, 0) == "Holds 7.0 m³ and spills 8.9 m³."
}

// A long berm down the creek's gully with dams across it, so that water often leaves it and
// returns.
fn crossed_berms(seed: u32) -> Layout {
  var dice = random.new(seed)
  (top, foot) = (Point(68.0 + dice.float() * 10.0, 40.0 + dice.float() * 10.0), Point(99, 69))
  var wanted: List<Piece> = [berm(top.x, top.y, foot.x, foot.y)]
  for _ in 0..6 {
    at = top.toward(foot, dice.float())
    (east, north) = (2.0 + dice.float() * 8.0, 2.0 + dice.float() * 10.0)
    wanted.push(berm(at.x + east, at.y - north, at.x - east, at.y + north))
  }

  samples.layout_trying(wanted)
}

// The ponds that a raindrop's path goes through the bottom of, in order.
fn ponds_on_path(forecast: Forecast, start: Patch) -> List<Size> {
  forecast.trace(start)
    .filter_map(patch => forecast.drainage.ponds.find_where(pond => pond.bottom() == patch))
}

test "a piece spills just the water that never comes back to it, and no more than reaches it" (
  seed: u32,
) {
  set_time_limit(120s)
  forecast = Forecast(crossed_berms(seed), [20, 35, 60][seed % 3])
  (ponds, fills) = (forecast.drainage.ponds, forecast.balance.fills)
  makers = ponds.map(pond => maker_of(forecast.layout, pond))
  visited = ponds.map(pond => ponds_on_path(forecast, pond.bottom()).map(i => makers[i]))
  for position in 0..forecast.layout.pieces.size {
    figure = performance(forecast, position).cut_text("spills ").1 else "0.0 m³."
    said = figure.cut(' ').0.replace(".", "").to_int() else panic("that's a volume")
    own = List.filled_by(ponds.size, i => i).filter(i => makers[i] == position)
    expect said
      == own.filter(i => not visited[i][1..].has(position)).sum(i => tenths(fills[i].spilled))
    reaching = grid.site_patches.filter(
      patch => forecast.drainage.sinks[patch] is :pond(first) and visited[first].has(position)
    )
    expect said * 100 <= reaching.sum(patch => runoff.liters_shed(patch, forecast.rain))
  }
}

test "every pond is named after a piece that touches it" (wanted: List<Piece>) {
  set_time_limit(120s)
  forecast = Forecast(samples.layout_trying(wanted), 60)
  cuts = earthworks.cuts_in(forecast.layout)
  for pond in forecast.drainage.ponds {
    expect patches_in_reach(
      forecast.layout.pieces[maker_of(forecast.layout, pond)],
      reach_of(pond),
      cuts,
    ) > 0
  }
}

// A crowded layout, in which each berm has a ditch along some or all of it.
fn with_cut_berms(seed: u32) -> Layout {
  var dice = random.new(seed), wanted = List<Piece>()
  for piece in samples.crowded_layout(seed).pieces {
    wanted.push(piece)
    if piece is not :berm(_, _) { continue }
    [from, to] = piece.line()
    end = from.toward(to, [0.5, 0.8, 1.0][dice.below(3)])
    wanted.insert(dice.below(wanted.size + 1), ditch(from.x, from.y, end.x, end.y))
  }

  samples.layout_trying(wanted)
}

test "a berm is credited only for a pond that it really stands beside" (seed: u32) {
  set_time_limit(120s)
  forecast = Forecast(with_cut_berms(seed), 60)
  (ground, ponds) = (earthworks.ground_with(forecast.layout), forecast.drainage.ponds)
  for position, piece in forecast.layout.pieces {
    if piece is not :berm(_, _) { continue }
    raised = piece.footprint().filter(patch => ground[patch] > terrain.natural_ground[patch])
    beside = raised.flat_map(grid.neighbors)
    var is_beside_any = false
    for i, pond in ponds {
      is_beside = pond.patches.any(patch => beside.has(patch))
      if pond_name(forecast, i) == forecast.layout.name_of(position) { expect is_beside }
      if is_beside { is_beside_any = true }
    }

    if not is_beside_any {
      expect performance(forecast, position) == "Holds no water of its own."
    }
  }
}

test "a berm that's wholly cut away changes nothing that's said of the water" (seed: u32) {
  set_time_limit(120s)
  layout = samples.layout_trying(
    samples.crowded_layout(seed).pieces.filter(piece => piece is not :berm(_, _))
  )
  cut = layout.pieces.first_where(piece => piece is :ditch(_, _)) else return
  (from, to) = cut.ends()
  crowded = samples.layout_trying([Piece.berm(from, to)] + layout.pieces)
  if not crowded.pieces.has(cut) { return }
  (with_berm, without) = (Forecast(crowded, 60), Forecast(crowded.without(:berm(from, to)), 60))
  expect headline(with_berm) == headline(without)
  for position in 0..without.layout.pieces.size {
    expect performance(with_berm, position + 1) == performance(without, position)
  }

  for pond in without.drainage.ponds {
    expect raindrop_story(with_berm, pond.bottom()) == raindrop_story(without, pond.bottom())
  }
}

test "a pond is named after the trap where its raindrops end, or else its deepest" (seed: u32) {
  set_time_limit(120s)
  var dice = random.new(seed), wanted = List<Piece>()
  var x = dice.float() * 100.0, y = dice.float() * 70.0
  if dice.below(2) == 0 {
    // Behind this dam, the ditch can be deeper than any of the traps.
    wanted = [berm(99, 45, 99, 69), berm(99, 69, 75, 69), ditch(97, 63, 83, 55)]
    (x, y) = (83.0, 55.0)
  }

  for _ in 0..5 {
    (near_x, near_y) = (x + dice.float() * 24.0 - 12.0, y + dice.float() * 24.0 - 12.0)
    wanted.push(trap(near_x, near_y))
    if dice.below(3) == 0 { wanted.push(ditch(x, y, near_x, near_y)) }
  }

  layout = samples.layout_trying(wanted)
  ground = earthworks.ground_with(layout)
  for pond in Forecast(layout, 10).drainage.ponds {
    named = layout.pieces[maker_of(layout, pond)].footprint()
    for piece in layout.pieces.filter(piece => piece is :trap(_)) {
      floor = piece.footprint()
      if floor.has(pond.bottom()) {
        expect named == floor
      } else if floor.all(patch => pond.patches.has(patch)) and not named.has(pond.bottom()) {
        expect named.all(patch => floor.any(other => ground[patch] <= ground[other]))
      }
    }
  }
}
