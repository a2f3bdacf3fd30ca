// The volumes as the page shows them, in tenths of a cubic meter.
import ./runoff { Balance, Rain }

const liters_per_tenth = 100

pub data Figures { fallen: Int, soaked: Int, held: Int, escaped: Int }

// Volumes round up, so that a small escape is never shown as nothing.
pub fn tenths(liters: Int) -> Int {
  claim liters <= result * 100 < liters + 100

  liters.ceil_div(liters_per_tenth)
}

// Each total is the sum of its rounded parts, so that the page adds up as it's read. What soaks in
// has no parts, and takes up the rounding.
pub fn Figures.new(balance: Balance, rain: Rain) -> Figures {
  fallen = tenths(runoff.liters_falling(rain))
  held = balance.fills.sum(fill => tenths(fill.held))
  escaped = balance.escaped.sum(tenths)
  Figures { fallen, soaked: fallen - held - escaped, held, escaped }
}

// This rounds down, so it's never 100 while anything escapes.
pub fn Figures.percent_caught(self) -> Int {
  if @held == 0 { 0 } else { @held * 100 / (@held + @escaped) }
}

pub fn show_tenths(count: Int) -> Text { "{count / 10}.{count % 10} m³" }
pub fn show_liters(liters: Int) -> Text { show_tenths(tenths(liters)) }

expect [0, 1, 28_800, 28_801].map(show_liters) == ["0.0 m³", "0.1 m³", "28.8 m³", "28.9 m³"]

test "the rounded figures still add up" {
  balance = Balance { soaked: 4939, fills: [runoff.Fill { held: 1050 }], escaped: [1, 0, 1010, 0] }
  expect Figures(balance, 1) == Figures { fallen: 70, soaked: 47, held: 11, escaped: 12 }
}
