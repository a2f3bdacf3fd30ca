// The order to dig in, and what would leave the site if the rain came early.
import ./figures { Figures }
import ./forecast { Forecast }
import ./layout { Layout, Move }
import ./pieces { Piece }
import ./runoff { Rain }

// Ordering tries each job that's left at every turn, so it's too slow for more than this.
pub const most_to_order = 20

// What leaves the site: exactly, and in tenths of a cubic meter as the main page would show it.
pub data Escape { liters: Int, tenths: Int }

// How things stand if work stops after a job. The minutes are from now.
pub data Stop { minutes: Int, escape: Escape, is_worse: Bool }

// A job that's already dug has no stop.
pub data Job { piece: Piece, stop: Stop? }

pub fn is_in_placing_order(layout: Layout) -> Bool { layout.undug().size > most_to_order }

pub fn jobs(layout: Layout, rain: Rain) -> List<Job> {
  // The list has every piece exactly once.
  claim is_permutation(result.map(job => job.piece), layout.pieces)

  dug = layout.only(layout.dug).pieces
  order = if is_in_placing_order(layout) { layout.undug() } else { best_first(layout, rain) }
  with_stops(layout, order, rain) + dug.map(piece => Job { piece, stop: none })
}

fn best_first(layout: Layout, rain: Rain) -> List<Piece> {
  claim is_permutation(result, layout.undug())

  var order = List<Piece>(), waiting = layout.undug()
  while not waiting.is_empty() {
    invariant is_permutation(order + waiting, layout.undug())

    done = copy layout.dug + copy order
    before = escape_with(layout, done, rain).liters
    gains = waiting.map(piece => Gain {
      liters: before - escape_with(layout, copy done + [piece], rain).liters,
      minutes: piece.minutes(),
    })

    order.push(waiting.remove(best_of(gains)))
  }

  order
}

// How many fewer liters would leave after a job, which may be negative, and how long it takes.
data Gain { liters: Int, minutes: Int }

// The rates are compared without dividing, so that a tie is exact. It goes to the first.
fn best_of(gains: [Gain]) -> Int {
  var best = 0
  for i, gain in gains {
    if gain.liters * gains[best].minutes > gains[best].liters * gain.minutes { best = i }
  }

  best
}

fn with_stops(layout: Layout, order: [Piece], rain: Rain) -> List<Job> {
  claim result.map(job => job.piece) == order

  var listed = List<Job>(), minutes = 0, before = escape_with(layout, layout.dug, rain)
  for turn, piece in order {
    minutes += piece.minutes()
    escape = escape_with(layout, copy layout.dug + order[..turn + 1], rain)
    stop = Stop { minutes, escape, is_worse: escape.liters > before.liters }
    listed.push(Job { piece, stop })
    before = escape
  }

  listed
}

fn escape_with(layout: Layout, done: [Piece], rain: Rain) -> Escape {
  forecast = Forecast(layout.only(done), rain)
  Escape { liters: forecast.balance.escaped.sum(), tenths: Figures(forecast).escaped }
}

// What a move saves has the very water and jobs of a layout that had the trap there from the start.
pub proof fn move_leaves_no_trace(
  layout: Layout,
  move: Move,
  saved: Layout,
  placed_there: Layout,
  position: Size,
  rain: Rain,
) {
  require position < layout.pieces.size and layout.pieces[position] == :trap(move.from)
  require saved.pieces == layout.pieces_after(move) and saved.dug == placed_there.dug
  require placed_there.pieces
    == layout.pieces[..position] + [Piece.trap(move.to)] + layout.pieces[position + 1..]
  claim Forecast(saved, rain) == Forecast(placed_there, rain)
  claim jobs(saved, rain) == jobs(placed_there, rain)
}
