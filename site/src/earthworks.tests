import ./pieces { Piece }
import ./samples { berm, ditch, layout_of, layout_trying, patch_near, trap }

fn change_at(wanted: [Piece], x: F64, y: F64) -> Int {
  ground_with(layout_of(wanted))[patch_near(x, y)] - natural_ground[patch_near(x, y)]
}

expect ground_with(Layout()) == natural_ground
expect change_at([berm(11, 61, 41, 61)], 21, 61) == 450
expect change_at([berm(11, 61, 41, 61)], 21, 59) == 0
expect change_at([trap(27, 61), berm(11, 61, 41, 61)], 27, 61) < -800

test "a ditch keeps falling, even where the ground rises" {
  piece = each(ditch(17, 61, 41, 61), ditch(85, 43, 85, 63))
  (ground, patches) = (ground_with(layout_of([piece])), piece.footprint())
  bed = patches.map(patch => ground[patch])
  expect bed == bed.sorted() or bed == bed.sorted().reversed()
  expect patches.all(patch => natural_ground[patch] - ground[patch] >= 400)
  expect patches.any(patch => natural_ground[patch] - ground[patch] > 500)
}

test "the order of placing makes no difference" (wanted: List<Piece>) {
  layout = layout_trying(wanted)
  expect ground_with(layout) == ground_with(layout_of(layout.pieces.reversed()))
}

test "berms are no higher where they cross" {
  expect change_at([berm(11, 61, 41, 61), berm(21, 51, 21, 69)], 21, 61) == 450
}

test "a ditch through a ridge goes no deeper than the digger's reach of 1.2 m" {
  piece = ditch(1, 9, 99, 9)
  ground = ground_with(layout_of([piece]))
  depths = piece.footprint().map(patch => natural_ground[patch] - ground[patch])
  expect depths.min() == 400 and depths.max() == 1200
}

test "on a crowded site, the ground changes under each piece and nowhere else" (seed: u32) {
  set_time_limit(120s)
  layout = samples.crowded_layout(seed)
  heaped = Set.of(layout.pieces.flat_map(piece => piece.footprint()))
  cuts = layout.pieces.filter(piece => piece.kind() != :berm)
  dug = Set.of(cuts.flat_map(piece => piece.footprint()))
  ground = ground_with(layout)
  for patch in grid.all_patches {
    change = ground[patch] - natural_ground[patch]
    if dug.has(patch) {
      expect change <= -400
    } else {
      expect change == if heaped.has(patch) { 450 } else { 0 }
    }
  }
}
