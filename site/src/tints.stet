// Colors each patch by where its runoff ends up.
import ./forecast { Fate, Forecast }
import ./grid { Spot }
import ./outlines
import ./paths
import ./terrain { Exit }

// The ring outside the fence copies its neighbor, so that a tint runs right up to the fence.
const nearest_on_site = grid.all_patches.map(patch => Spot.nearest(grid.center_of(patch)).patch())

fn region(fates: [Fate], fate: Fate) -> Text {
  if not fates.has(fate) { return "" }
  paths.shape(outlines.around(patch => fates[patch] == fate))
}

pub view Tints(forecast: Forecast) {
  live fates = nearest_on_site.map(patch => forecast.fate_of(patch))

  <path class="tint held" d={region(@fates, :held)}/>
  for exit in Exit.all {
    <g class="to-{exit.name}">
      <pattern
        id="stripes-{Int(exit)}"
        width="3"
        height="3"
        patternUnits="userSpaceOnUse"
        patternTransform="rotate(45)"
      >
        <rect class="escapes" width="3" height="3"/>
        <rect class="held" width="1.5" height="3"/>
      </pattern>
      <path class="tint escapes" d={region(@fates, :escapes(exit))}/>
      <path class="tint spills" fill="url(#stripes-{Int(exit)})" d={region(@fates, :spills(exit))}/>
    </g>
  }
}
