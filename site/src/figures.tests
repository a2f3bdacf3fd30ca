import ./runoff { Fill }
import ./samples { crowded_layout, ditch, layout_of }

expect [0, 1, 28_800, 28_801].map(show_liters) == ["0.0 m³", "0.1 m³", "28.8 m³", "28.9 m³"]

test "the rounded figures still add up" {
  balance = Balance { soaked: 11_939, fills: [Fill { held: 1050 }], escaped: [1, 0, 1010, 0] }
  expect rounded(balance, 2) == Figures { fallen: 140, soaked: 117, held: 11, escaped: 12 }
}

test "no number of puddles can make what soaks in negative" {
  fills = List.filled(200, Fill { held: 1 })
  balance = Balance { soaked: 13_799, fills, escaped: [0, 0, 1, 0] }
  expect rounded(balance, 2) == Figures { fallen: 140, soaked: 0, held: 139, escaped: 1 }
}

test "an afternoon of the shortest ditches makes many ponds, and each counts in what's held" {
  stubs = List.filled_by(60, i => (F64(3 + i % 5 * 8), F64(3 + i / 5 * 4)))
  layout = layout_of(stubs.map(((x, y)) => ditch(x, y, x + 4.0, y)))
  forecast = Forecast(layout, each(0, 1, 2, 6, 60))

  // The other ditches slope too much to hold the 1.5 m³ that makes a pond.
  expect forecast.drainage.ponds.size == 24
  expect Figures(forecast).held == forecast.balance.fills.sum(fill => (fill.held + 99) / 100)
}

test "a crowded site has few enough ponds for Held to be the sum of theirs" (seed: u32) {
  set_time_limit(120s)
  expect Forecast(crowded_layout(seed), 0).drainage.ponds.size <= 80
}
