import random
import ./samples { crowded_layout, layout_of, partly_dug }

expect jobs(Layout(), 35).is_empty()

test "the best gain is by the minute, a tie goes to the first, and a loss is best spread thin" {
  (gains, best) = each(
    ([(90, 10), (20, 2), (99, 10)], 1),
    ([(0, 3), (10, 3), (20, 6)], 1),
    ([(1, 3), (1, 2), (0, 2)], 1),
    ([(-4, 2), (-9, 9), (-3, 2)], 1),
    ([(-1, 35), (-1, 2), (0, 2)], 2),
  )
  expect best_of(gains.map(((liters, minutes)) => Gain { liters, minutes })) == best
}

// This places the pieces on a bare site in the order that they're dug, and shares no code with
// `jobs`.
fn liters_leaving(built: [Piece], rain: Rain) -> Int {
  Forecast(layout_of(built), rain).balance.escaped.sum()
}

test "each job is the best next one, and its stop is that of a site with just those pieces" (
  seed: u32,
  rain: Rain,
) {
  set_time_limit(240s)
  var dice = random.new(seed), placed = crowded_layout(seed).pieces
  placed.truncate(7)
  dug = placed.filter(_ => dice.below(3) == 0)
  listed = jobs(partly_dug(placed, dug.reversed()), rain)
  var built = copy dug, waiting = placed.filter(piece => not dug.has(piece))
  expect listed[waiting.size..] == dug.map(piece => Job { piece, stop: none })
  for job in listed[..placed.size - dug.size] {
    before = liters_leaving(built, rain)
    expect waiting.max_by(piece => {
      F64(before - liters_leaving(built + [piece], rain)) / F64(piece.minutes())
    }) == job.piece

    waiting.retain(piece => piece != job.piece)
    built.push(job.piece)
    liters = liters_leaving(built, rain)
    expect job.stop == Stop {
      minutes: built[dug.size..].sum(piece => piece.minutes()),
      escape: Escape { liters, tenths: Figures(Forecast(layout_of(built), rain)).escaped },
      is_worse: liters > before,
    }
  }
}
