import ./pieces { Piece }
import ./samples { berm, ditch, layout_of, layout_trying, patch_near, trap }

fn change_at(wanted: [Piece], x: F64, y: F64) -> Int {
  ground_with(layout_of(wanted))[patch_near(x, y)] - natural_ground[patch_near(x, y)]
}

expect ground_with(Layout()) == natural_ground
expect change_at([berm(11, 61, 41, 61)], 21, 61) == 450
expect change_at([berm(11, 61, 41, 61)], 21, 59) == 0
expect change_at([trap(27, 61), berm(11, 61, 41, 61)], 27, 61) < -800

test "a ditch keeps falling, even where the ground rises" {
  piece = each(ditch(17, 61, 41, 61), ditch(85, 43, 85, 63))
  (ground, patches) = (ground_with(layout_of([piece])), piece.footprint())
  bed = patches.map(patch => ground[patch])
  expect bed == bed.sorted() or bed == bed.sorted().reversed()
  expect patches.all(patch => natural_ground[patch] - ground[patch] >= 400)
  expect patches.any(patch => natural_ground[patch] - ground[patch] > 500)
}

test "the order of placing makes no difference" (wanted: List<Piece>) {
  layout = layout_trying(wanted)
  expect ground_with(layout) == ground_with(layout_of(layout.pieces.reversed()))
}
