import ./layout { Layout }
import ./samples { ditch, layout_of, patch_near, trap }

expect headline(Forecast(Layout(), 0)) == "No muddy water leaves the site."

expect headline(Forecast(Layout(), 35))
  == "Worst escape: 39.5 m³ of muddy water runs straight into the creek."

expect headline(Forecast(layout_of([trap(95, 63)]), 35))
  == "Worst escape: 35.5 m³ of muddy water runs straight into the storm drain."

test "a raindrop's story names each pond on its way" {
  (layout, start) = (layout_of([trap(85, 55), trap(95, 63)]), patch_near(75, 45))
  expect raindrop_story(Forecast(layout, 10), start) == "This raindrop is held by Trap 1."
  expect raindrop_story(Forecast(layout, 45), start)
    == "This raindrop spills from Trap 1, and is held by Trap 2."
  expect raindrop_story(Forecast(layout, 60), start)
    == "This raindrop spills from Trap 1, then Trap 2, and reaches the creek."
}

// Short ditches across the wetland's gully, from the fence up, each of which spills to the last.
fn staircase(steps: Int) -> Layout {
  layout_of(List.filled_by(steps, i => F64(99 - 4 * i)).map(x => ditch(x, 9, x, 15)))
}

test "a raindrop's story counts the middle of a long run of spills" {
  expect raindrop_story(Forecast(staircase(9), 60), patch_near(55, 15))
    == "This raindrop spills from Ditch 9, then 7 others, then Ditch 1, and reaches the wetland."
}

// Their strips have set heights. On a phone, the story's has three lines of about 40 letters.
test "however many pieces the water passes, the story and the headline fit their strips" (
  seed: u32,
) {
  set_time_limit(120s)
  for layout in [staircase(Int(seed) % 12), samples.crowded_layout(seed)] {
    forecast = Forecast(layout, 60)
    expect headline(forecast).char_count() <= 100
    for pond in forecast.drainage.ponds {
      expect raindrop_story(forecast, pond.bottom()).char_count() <= 110
    }
  }
}
