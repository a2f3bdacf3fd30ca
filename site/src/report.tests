import ./samples { ditch, layout_of, patch_near, trap }
import ./terrain

expect headline(Forecast(Layout(), 0)) == "No muddy water leaves the site."

expect headline(Forecast(Layout(), 35))
  == "Worst escape: 39.5 m³ of muddy water runs straight into the creek."

expect headline(Forecast(layout_of([trap(95, 63)]), 35))
  == "Worst escape: 35.5 m³ of muddy water runs straight into the storm drain."

test "a raindrop's story names each pond on its way" {
  (layout, start) = (layout_of([trap(85, 55), trap(95, 63)]), patch_near(75, 45))
  expect raindrop_story(Forecast(layout, 10), start) == "This raindrop is held by Trap 1."
  expect raindrop_story(Forecast(layout, 45), start)
    == "This raindrop spills from Trap 1, and is held by Trap 2."
  expect raindrop_story(Forecast(layout, 60), start)
    == "This raindrop spills from Trap 1, then Trap 2, and reaches the creek."
}

// Short ditches across the wetland's gully, from the fence up, each of which spills to the last.
fn staircase(steps: Int) -> Layout {
  layout_of(List.filled_by(steps, i => F64(99 - 4 * i)).map(x => ditch(x, 9, x, 15)))
}

test "a raindrop's story counts the middle of a long run of spills" {
  expect raindrop_story(Forecast(staircase(9), 60), patch_near(55, 15))
    == "This raindrop spills from Ditch 9, then 7 others, then Ditch 1, and reaches the wetland."
}

// Their strips have set heights. On a phone, the story's has three lines of about 40 letters.
test "however many pieces the water passes, the story and the headline fit their strips" (
  seed: u32,
) {
  set_time_limit(120s)
  for layout in [staircase(Int(seed) % 12), samples.crowded_layout(seed)] {
    forecast = Forecast(layout, 60)
    expect headline(forecast).char_count() <= 100
    for pond in forecast.drainage.ponds {
      expect raindrop_story(forecast, pond.bottom()).char_count() <= 110
    }
  }
}

test "a peg is measured from the nearer fence each way, and a tie goes to north" {
  expect from_fences(samples.spot(49, 35)) == "49 m from the west fence, 35 m from the north"
  expect from_fences(samples.spot(51, 37)) == "49 m from the east fence, 33 m from the south"
}

test "a ditch's upper end comes first, whichever way it was drawn" {
  expect pegs(each(ditch(93, 61, 99, 67), ditch(99, 67, 93, 61))) == [
    "Upper end: 7 m from the east fence, 9 m from the south.",
    "Lower end: 1 m from the east fence, 3 m from the south.",
  ]
}

test "a job's height or depth is what the model builds for that piece alone" (piece: Piece) {
  if Layout().refusal(piece) is not none { return }
  ground = earthworks.ground_with(layout_of([piece]))
  depths = grid.all_patches.map(patch => (terrain.natural_ground[patch] - ground[patch] + 9) / 10)
  deepest = depths.max() else panic("there are patches")
  expect height_or_depth(piece) == match piece {
    :berm(_, _) => "45 cm high."
    :ditch(_, _) => if deepest == 40 { "40 cm deep." } else { "40 to {deepest} cm deep." }
    :trap(center) => "{depths[center.patch()]} cm deep at its center."
  }
}

test "a number is in one phrase with its unit" {
  expect phrases("Trap 1: 6 × 6 m, 1 h 5 min") == ["Trap", "1:", "6 ×", "6 m,", "1 h", "5 min"]
  expect phrases("Holds 39.2 m³.") == ["Holds", "39.2 m³."]
}
