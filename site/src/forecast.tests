import ./runoff { Fill }
import ./samples { layout_of, layout_trying, patch_near, trap }

test "on the bare site, whatever doesn't soak in escapes" {
  balance = Forecast(Layout(), 20).balance
  road = grid.site_patches.count(terrain.is_road)

  // Of its 80 liters, a patch of soil sheds 36, and a patch of road 68.
  expect balance.escaped.sum() == (1750 - road) * 36 + road * 68
  expect balance.held() == 0 and balance.soaked == 140_000 - balance.escaped.sum()
}

expect Forecast(Layout(), 0).balance.worst_exit() is none
expect Balance { soaked: 0, fills: [], escaped: [1, 7, 7, 2] }.worst_exit() == :wetland

test "a trap holds a shower, and spills a deluge onward" {
  (layout, above) = (layout_of([trap(91, 59)]), patch_near(81, 51))
  (shower, deluge) = (Forecast(layout, 10), Forecast(layout, 60))
  expect shower.fate_of(above) == :held and shower.trace(above).last() == patch_near(91, 59)
  expect deluge.fate_of(above) == :spills(:creek) and deluge.balance.held() == 28_800
  expect deluge.balance.escaped_to(:creek)
    == Forecast(Layout(), 60).balance.escaped_to(:creek) - 28_800
  expect deluge.fate_of(patch_near(99, 69)) == :escapes(:creek)
}

test "a lower trap catches what an upper one spills" {
  forecast = Forecast(layout_of([trap(85, 55), trap(93, 61)]), 45)
  expect forecast.is_spilling(1) and not forecast.is_spilling(0)
  expect forecast.fate_of(patch_near(75, 45)) == :held
  expect forecast.trace(patch_near(75, 45)).last() == patch_near(93, 61)
}

// Walks each patch's runoff downhill by itself, and tops up each pond on its way.
fn slow_balance(drainage: Drainage, rain: Rain) -> Balance {
  var balance = Balance {
    soaked: 0,
    fills: drainage.ponds.map(_ => Fill {}),
    escaped: [0, 0, 0, 0],
  }

  for start in grid.site_patches {
    var liters: Int = runoff.liters_shed(start, rain), here = start
    balance.soaked += 4 * rain - liters
    while grid.is_on_site(here) {
      if drainage.ponds.find_where(pond => pond.bottom() == here) is some(i) {
        kept = min(liters, drainage.ponds[i].capacity - balance.fills[i].held)
        liters -= kept
        balance.fills[i].held += kept
        balance.fills[i].spilled += liters
        here = drainage.ponds[i].lip()
      } else {
        here = drainage.next[here] else panic("the water is stuck")
      }
    }

    balance.escaped[Int(terrain.exit_beside(here))] += liters
  }

  balance
}

test "the balance and the streams match a slow model" (wanted: List<Piece>, rain: Rain) {
  set_time_limit(120s)
  forecast = Forecast(layout_trying(wanted), rain)
  expect forecast.balance == slow_balance(forecast.drainage, rain)
  flows = forecast.flows()
  for exit in Exit.all {
    outside = grid.all_patches.filter(
      patch => not grid.is_on_site(patch) and terrain.exit_beside(patch) == exit
    )
    expect outside.sum(patch => flows[patch]) == forecast.balance.escaped_to(exit)
  }
}

test "a raindrop ends up where its patch's tint says" (wanted: List<Piece>, rain: Rain) {
  set_time_limit(120s)
  forecast = Forecast(layout_trying(wanted), rain)
  for start in grid.site_patches {
    end = forecast.trace(start).last() else start
    match forecast.fate_of(start) {
      :held => expect forecast.drainage.ponds.any(pond => pond.bottom() == end)
      :spills(exit) | :escapes(exit) =>
        expect not grid.is_on_site(end) and terrain.exit_beside(end) == exit
    }
  }
}

test "removing a piece is the same as never placing it" (
  wanted: List<Piece>,
  pick: u8,
  rain: Rain,
) {
  set_time_limit(120s)
  var layout = layout_trying([trap(91, 59)] + wanted), others = copy layout.pieces
  position = Int(pick) % others.size
  expect layout.without(others.remove(position)) == layout_of(others)
  layout.remove(position)
  expect Forecast(layout, rain) == Forecast(layout_of(others), rain)
}

test "a crowded site still matches the slow model, and its road stays dry" (seed: u32, rain: Rain) {
  set_time_limit(120s)
  forecast = Forecast(samples.crowded_layout(seed), rain)
  expect forecast.drainage.uphill_order.sorted() == grid.site_patches
  expect forecast.balance == slow_balance(forecast.drainage, rain)
  expect not forecast.drainage.ponds.any(pond => pond.patches.any(terrain.is_road))
}
