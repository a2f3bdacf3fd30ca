import ./earthworks
import ./layout { Layout }
import ./samples { ditch, layout_of }
import ./terrain

test "a peg is measured from the nearer fence each way, and a tie goes to north" {
  expect from_fences(samples.spot(49, 35)) == "49 m from the west fence, 35 m from the north"
  expect from_fences(samples.spot(51, 37)) == "49 m from the east fence, 33 m from the south"
}

test "a ditch's upper end comes first, whichever way it was drawn" {
  expect pegs(each(ditch(93, 61, 99, 67), ditch(99, 67, 93, 61))) == [
    "Upper end: 7 m from the east fence, 9 m from the south.",
    "Lower end: 1 m from the east fence, 3 m from the south.",
  ]
}

test "a job's height or depth is what the model builds for that piece alone" (piece: Piece) {
  if Layout().refusal(piece) is not none { return }
  ground = earthworks.ground_with(layout_of([piece]))
  depths = grid.all_patches.map(patch => (terrain.natural_ground[patch] - ground[patch] + 9) / 10)
  deepest = depths.max() else panic("there are patches")
  expect height_or_depth(piece) == match piece {
    :berm(_, _) => "45 cm high."
    :ditch(_, _) => if deepest == 40 { "40 cm deep." } else { "40 to {deepest} cm deep." }
    :trap(center) => "{depths[center.patch()]} cm deep at its center."
  }
}

test "a number is in one phrase with its unit" {
  expect phrases("Trap 1: 6 × 6 m, 1 h 5 min") == ["Trap", "1:", "6 ×", "6 m,", "1 h", "5 min"]
  expect phrases("Holds 39.2 m³.") == ["Holds", "39.2 m³."]
}
