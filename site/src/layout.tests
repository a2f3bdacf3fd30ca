import ./grid { Spot }
import ./samples { berm, ditch, layout_of, layout_trying, move, trap }

test "nothing can go on the road or across it" {
  var layout = layout_of([trap(27, 61)])
  expect layout.place(
    each(trap(57, 59), trap(61, 59), berm(41, 61, 71, 61), ditch(35, 31, 61, 31))
  ) fails Refusal.blocks_road
  expect layout == layout_of([trap(27, 61)])
}

test "measured in meters, whatever is placed stays off the road" (wanted: List<Piece>) {
  for piece in layout_trying(wanted).pieces {
    [from, to] = piece.line()
    for step in 0..=100 {
      expect from.toward(to, F64(step) / 100.0).offset_from(terrain.road).away > 3.0
    }
  }
}

test "the same work isn't done twice, but pieces may meet" {
  var layout = layout_of([trap(27, 61), berm(11, 11, 21, 21)])
  expect layout.place(each(trap(31, 65), berm(21, 21, 11, 11))) fails Refusal.already_there
  layout.place(trap(33, 61))
  layout.place(ditch(11, 11, 27, 61))
  expect List.filled_by(4, position => layout.name_of(position).number) == [1, 1, 2, 1]
}

test "a line is at least 4 m long" {
  var layout = layout_of([berm(11, 11, 15, 11), ditch(11, 21, 11, 25)])
  expect layout.place(each(berm(21, 21, 21, 21), ditch(21, 21, 23, 23))) fails Refusal.too_short
}

test "the afternoon can be used to its last minute, and removing gives time back" {
  var layout = layout_of(List.filled_by(6, i => trap(11, F64(11 + 8 * i))))
  expect layout.place(trap(81, 11)) fails Refusal.out_of_time(35, 30)
  layout.place(ditch(65, 11, 95, 11))
  expect layout.minutes_left() == 0
  layout.remove(2)
  expect layout.minutes_left() == 35
}

test "an afternoon of the shortest berms can be placed and read back" {
  stubs = List.filled_by(120, i => (F64(1 + i % 6 * 6), F64(1 + i / 6 * 2)))
  layout = layout_of(stubs.map(((x, y)) => berm(x, y, x + 4.0, y)))
  expect layout.minutes_left() == 0 and json.try_decode<Layout>(json.encode(layout)) == layout
}

test "a layout reads back as it was saved" (wanted: List<Piece>) {
  layout = layout_trying(wanted)
  expect json.try_decode<Layout>(json.encode(layout)) == layout
}

fn is_read(saved: Str) -> Bool {
  json.try_decode<Layout>(`{"pieces":` + saved + "}") is not none
}

test "saved text can't bring in a layout that breaks the rules" {
  expect is_read(`[{"trap":{"column":2,"row":2}}]`)
  expect not is_read(`[{"trap":{"column":1,"row":2}}]`)
  expect not is_read(json.encode([trap(57, 59)]))
  expect not is_read(json.encode(List.filled_by(7, i => trap(11, F64(11 + 8 * i)))))
}

test "saved text can't bring in the same work twice" {
  (first, second) = each(
    (trap(27, 61), trap(27, 61)),
    (trap(27, 61), trap(31, 65)),
    (berm(11, 11, 21, 21), berm(21, 21, 11, 11)),
    (ditch(11, 11, 21, 21), ditch(11, 11, 21, 21)),
  )
  expect is_read(json.encode([first, trap(81, 11)]))
  expect not is_read(json.encode([first, trap(81, 11), second]))
}

test "saved text can't bring in berms that take no time, alike or not" {
  stubs = List
    .filled_by(500, i => Spot { column: 1 + i % 20, row: 1 + i / 20 })
    .map(spot => Piece.berm(spot, spot))
  expect not is_read(json.encode(each(List.filled(500, stubs[0]), stubs, List.filled(1, stubs[0]))))
}

// In so small a corner, the pieces often repeat, overlap, have no length or touch the road.
type Nudge = Int where 0 <= it <= 4

fn beside_the_road(kind: Kind, x1: Nudge, x2: Nudge, y2: Nudge) -> Piece {
  (from, to) = (Spot { column: 22 + x1, row: 28 }, Spot { column: 23 + x2, row: 28 + y2 })
  match kind {
    :berm => :berm(from, to)
    :ditch => :ditch(from, to)
    :trap => pieces.trap_near(from)
  }
}

test "saved pieces are read exactly when they could have been placed" (
  choices: List<(Kind, Nudge, Nudge, Nudge)>,
) {
  wanted = choices.map(((kind, x1, x2, y2)) => beside_the_road(kind, x1, x2, y2))
  var layout = Layout()
  for piece in wanted {
    expect is_read(json.encode(layout.pieces + [piece])) == (layout.refusal(piece) is none)
    layout.place(piece) catch _ { continue }
  }
}

test "ticks read back as they were saved, but not a tick for a piece that isn't there" {
  layout = samples.partly_dug(samples.full_plan, [trap(5, 25), berm(1, 9, 1, 45)])
  expect json.try_decode<Layout>(json.encode(layout))?.dug == [trap(5, 25), berm(1, 9, 1, 45)]
  expect not is_read(`[],"dug":` + json.encode([trap(5, 25)]))
}

test "a save from before there were ticks opens with none" {
  expect json.try_decode<Layout>(`{"pieces":[{"trap":{"column":3,"row":13}}]}`)
    == Layout { pieces: [trap(5, 25)], dug: [] }
}

test "a trap keeps its turn, may overlap its old ground, and needs no time to move" {
  var layout = layout_of(samples.full_plan)
  (x, y) = each((27.0, 63.0), (29.0, 61.0), (75.0, 45.0))
  expect layout.move(move(27, 63, x, y)) == 1 and layout.minutes_left() == 34
  expect layout.pieces == [trap(93, 61), trap(x, y)] + samples.full_plan[2..]
}

test "a move is refused for the road, another trap, a tick, or a trap that isn't there" {
  before = samples.partly_dug(samples.full_plan, [trap(5, 25)])
  var layout = copy before
  expect layout.move(move(27, 63, 57, 59)) fails Refusal.blocks_road
  expect layout.move(move(27, 63, 9, 29)) fails Refusal.already_there
  expect layout.move(move(5, 25, 33, 45)) fails Refusal.already_dug(Name { kind: :trap, number: 3 })
  expect layout.move(move(29, 63, 33, 45)) fails Refusal.gone(:trap)
  expect layout == before
}

test "a trap moves just where it could have been placed from the start" (
  seed: u32,
  choice: u8,
  to: TrapCenter,
) {
  before = samples.crowded_layout(seed)
  traps = before.pieces.filter(piece => piece is :trap(_))
  if traps.is_empty() { return }
  chosen = traps[Int(choice) % traps.size]
  wanted = before.pieces.map(piece => if piece == chosen { Piece.trap(to) } else { piece })
  from_the_start = layout_trying(wanted)
  var layout = copy before
  _ = layout.move(Move { from: chosen.ends().0, to }) catch _ {}
  expect layout == if from_the_start.pieces == wanted { from_the_start } else { before }
}
