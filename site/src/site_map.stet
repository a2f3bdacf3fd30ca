// The map, with its layers from the bottom up.
import ./forecast { Forecast }
import ./frame
import ./grid
import ./hand
import ./scenery
import ./signs
import ./tints { Tints }
import ./water

pub view SiteMap(forecast: Forecast) {
  <div class="map-window">
    <div class="map-sheet">
      <Drawing forecast={forecast}/>
      <signs.ExitSigns balance={forecast.balance}/>
    </div>
  </div>
}

view Drawing(forecast: Forecast) {
  <svg
    id="map"
    viewBox="{frame.left} {frame.top} {frame.width} {frame.height}"
    role="img"
    aria-label="Site map"
    on.pointerdown={hand.press(frame.point_of(event))}
  >
    <clipPath id="inside-fence"><rect width={grid.site_width} height={grid.site_height}/></clipPath>
    <scenery.Surroundings/>
    <g clip-path="url(#inside-fence)">
      <rect width={grid.site_width} height={grid.site_height} fill="white"/>
      <Tints forecast={forecast}/>
      <scenery.Contours/>
    </g>
    <scenery.Road/>
    <scenery.Fence/>
    <water.Streams forecast={forecast}/>
    <water.Ponds forecast={forecast}/>
    if hand.raindrop is some(start) { <water.Raindrop forecast={forecast} start={start}/> }
  </svg>
}
