import random
import ./samples { berm, ditch, layout_of, spot, trap }

fn stroke(x1: F64, y1: F64, x2: F64, y2: F64) -> Stroke {
  Stroke { from: Point(x1, y1), to: Point(x2, y2) }
}

test "a line needs two ends that are apart, and stops at the fence" {
  expect piece_for(:berm, stroke(11.9, 11, 14.1, 11), none, Layout()) is none
  expect piece_for(:berm, stroke(11, 11, 15, 11), none, Layout()) == berm(11, 11, 15, 11)
  expect piece_for(:ditch, stroke(5, 5, -9, 5), spot(21, 21), Layout()) == ditch(21, 21, 1, 5)
}

test "an end joins the nearest of the ends within reach" {
  layout = layout_of([berm(11, 11, 21, 11), berm(25, 11, 35, 11)])
  expect snapped(Point(23.5, 12), layout) == spot(25, 11)
  expect snapped(Point(21, 15), layout) == spot(21, 15)
}

test "a piece can be picked from a little way off, anywhere along it" {
  layout = layout_of([berm(11, 11, 35, 11), trap(21, 25)])
  expect piece_touched(Point(21, 15), [], layout) == berm(11, 11, 35, 11)
  expect piece_touched(Point(21, 17), [], layout) is none
  expect piece_touched(Point(21, 19), [], layout) == trap(21, 25)
}

test "a finger can't ask for a line that's too short to be read back" {
  peg = spot(21, 21)
  for patch in grid.site_patches {
    end = grid.center_of(patch)
    is_asked_for = piece_for(:berm, Stroke { from: end, to: end }, peg, Layout()) is not none
    expect is_asked_for == (Layout().refusal(:berm(peg, Spot.nearest(end))) != :too_short)
  }
}

test "a trap is picked up from inside it, and not from beside it or across the fence" {
  layout = layout_of([trap(97, 67), trap(91, 67), ditch(91, 67, 81, 51)])
  expect trap_at(each(Point(94.1, 64.1), Point(99.9, 69.9)), layout) == spot(97, 67)
  expect trap_at(Point(93.9, 67), layout) == spot(91, 67)
  expect [Point(97, 63.9), Point(100.1, 67), Point(97, 70.1), Point(81, 51)].all(
    point => trap_at(point, layout) is none
  )
}

test "a ditch is picked wherever it's drawn over a berm, and the berm where it lies clear" (
  seed: u32,
) {
  var dice = random.new(seed)
  y = 5.0 + dice.float() * 10.0
  bank = berm(11, y, 41, y + dice.float() * 20.0)
  [from, to] = bank.line()

  // The ditch runs along the berm, or crosses it at any angle.
  skew = [0.0, 2.0, 20.0][dice.below(3)]
  (start, end) = (from.toward(to, dice.float() * 0.3), to.toward(from, dice.float() * 0.3))
  cut = ditch(start.x, start.y + skew * dice.float(), end.x, end.y - skew * dice.float())
  for layout in [layout_of([bank, cut]), layout_of([cut, bank])] {
    for _ in 0..40 {
      middle = from.toward(to, dice.float())
      finger = middle
        + Point(from.y - to.y, to.x - from.x) * ((dice.float() * 8.0 - 4.0) / from.distance_to(to))
      (at_middle, at_finger) =
        (middle.offset_from(cut.line()).away, finger.offset_from(cut.line()).away)

      // A line is drawn 2.7 m wide.
      if min(at_middle, at_finger) < 1.3 { expect piece_touched(finger, [], layout) == cut }
      if min(at_middle, at_finger) > 1.4 and finger.distance_to(middle) < 1.35 {
        expect piece_touched(finger, [], layout) == bank
      }
    }
  }
}

test "a trap's gauge picks the trap only where it covers a line's tag" {
  (pit, bank, finger) = (trap(21, 25), berm(11, 19, 35, 19), Point(21, 19))
  layout = layout_of([pit, bank])
  expect piece_touched(finger, [pit], layout) == bank
  expect piece_touched(finger, [pit, bank], layout) == pit
}

test "from just across the fence, a trap is picked before a line, but not before a line's tag" {
  (pit, bank) = (trap(97, 67), berm(99, 51, 99, 69))
  layout = layout_of([pit, bank])
  expect piece_touched(Point(99, 67), [bank], layout) == pit
  expect piece_touched(Point(101, 67), [], layout) == pit
  expect piece_touched(Point(101, 67), [bank], layout) == bank
  expect piece_touched(Point(105, 67), [], layout) is none
}
