// Draws the streams, the ponds and the traced raindrop.
import ./forecast { Forecast }
import ./grid { Spot }
import ./paths
import ./streams

// A stream is drawn wider for each of these volumes that it reaches.
table StreamSize | liters: Int | width: F64 {
  trickle        | 700         | 0.22
  rill           | 2500        | 0.45
  stream         | 8000        | 0.8
  torrent        | 20_000      | 1.25
}

pub view Streams(forecast: Forecast) {
  live flows = forecast.flows()

  for size in StreamSize.all {
    lines = streams.carrying(forecast.drainage, @flows, size.liters)
    <path
      class="running size-{size.name}"
      stroke-width={size.width}
      d={lines.map(line => paths.curve(line)).join(" ")}
    />
  }
  for i, outfall in streams.outfalls(@flows, StreamSize.trickle.liters) key i {
    scale = 0.5 + F64(outfall.liters).sqrt() / 90.0
    <path
      class="outfall"
      d="M -0.2,-1 L 1.5,0 L -0.2,1 Z"
      transform="translate({outfall.at.x} {outfall.at.y}) rotate({outfall.degrees}) scale({scale})"
    />
  }
}

pub view Ponds(forecast: Forecast) {
  <path class="ponds" d={paths.shape(streams.shorelines(forecast))}/>
}

pub view Trail(forecast: Forecast, start: Spot) {
  live points = forecast.trace(start.patch()).map(grid.center_of)
  live end = @points[@points.size - 1]

  <path class="trail-edge" d={paths.curve(@points)}/>
  <path class="trail" d={paths.curve(@points)}/>
  <path class="trail-beads" key={start.patch()} d={paths.curve(@points)}/>
  <circle class="drop" cx={@end.x} cy={@end.y} r="1.2"/>
}

pub view Marker(start: Spot) {
  <path
    class="drop"
    d="M {paths.pair(start.center())} m 0,-3.8 q 2,2.6 2,3.8 a 2,2 0 0 1 -4,0 q 0,-1.2 2,-3.8 Z"
  />
}
