// The volumes as the page shows them, in tenths of a cubic meter.
import ./forecast { Forecast }
import ./runoff { Balance, Rain }

const liters_per_tenth = 100

pub type Figures {
  pub readonly fallen: Int,
  pub readonly soaked: Int,
  pub readonly held: Int,
  pub readonly escaped: Int,
}
  claim @soaked + @held + @escaped == @fallen
  claim @soaked >= 0 and @held >= 0 and @escaped >= 0

// Volumes round up, so that a small escape is never shown as nothing.
pub fn tenths(liters: Int) -> Int {
  claim liters <= result * 100 < liters + 100

  liters.ceil_div(liters_per_tenth)
}

pub fn Figures.new(forecast: Forecast) -> Figures {
  spec exact = forecast.balance
  spec ponds = forecast.drainage.ponds.size
  claim result.fallen * 100 == forecast.rain * 7000

  // Each pond and each of the four exits can take up to 99 liters from what soaks in.
  claim 0 <= result.held * 100 - exact.fills.sum(fill => fill.held) <= 99 * ponds
  claim 0 <= result.escaped * 100 - exact.escaped.sum() <= 99 * 4
  claim 0 <= exact.soaked - result.soaked * 100 <= 99 * (ponds + 4)

  // The totals agree with the exits' signs and the ponds' own figures.
  claim result.escaped == exact.escaped.sum(tenths)
  claim if ponds <= 80 { result.held == exact.fills.sum(fill => tenths(fill.held)) }

  rounded(forecast.balance, forecast.rain)
}

// Each total is the sum of its rounded parts, so that the page adds up as it's read. What soaks in
// has no parts, and takes up the rounding. Nothing limits the number of ponds, so if their rounding
// ever came to more than all that soaked in, the rest of it is left out.
fn rounded(balance: Balance, rain: Rain) -> Figures {
  proved require balance.accounts_for(rain)

  fallen = tenths(runoff.liters_falling(rain))
  escaped = balance.escaped.sum(tenths)
  held = min(balance.fills.sum(fill => tenths(fill.held)), fallen - escaped)
  Figures { fallen, soaked: fallen - held - escaped, held, escaped }
}

// This rounds down, so it's never 100 while anything escapes.
pub fn Figures.percent_caught(self) -> Int {
  spec shed = @held + @escaped
  claim 0 <= result <= 100
  claim if shed > 0 { result * shed <= @held * 100 < (result + 1) * shed }
  claim (result == 100) == (@held > 0 and @escaped == 0)

  if @held == 0 { 0 } else { @held * 100 / (@held + @escaped) }
}

pub fn show_tenths(count: Int) -> Text { "{count / 10}.{count % 10} m³" }
pub fn show_liters(liters: Int) -> Text { show_tenths(tenths(liters)) }
