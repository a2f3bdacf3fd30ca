// The map, with its layers from the bottom up.
import ./forecast { Forecast }
import ./frame
import ./grid
import ./hand
import ./keyboard
import ./paths
import ./plan
import ./scenery
import ./signs
import ./tints { Tints }
import ./water
import ./weather
import ./works

const view_box = "{frame.left} {frame.top} {frame.width} {frame.height}"

pub view SiteMap(forecast: Forecast) {
  <div class="map-window">
    <div class="map-sheet">
      <Drawing forecast={forecast}/>
      <signs.ExitSigns balance={forecast.balance}/>
      <signs.Key/>
      <signs.PieceTags forecast={forecast}/>
      if hand.raindrop is some(start) {
        <svg class="over-tags" viewBox={view_box} aria-hidden="true">
          <water.Marker start={start}/>
        </svg>
      }
    </div>
    if weather.is_playing { <div class="rainfall"></div> }
  </div>
}

view Drawing(forecast: Forecast) {
  <svg
    id="map"
    viewBox={view_box}
    role="application"
    tabindex="0"
    aria-label="Site map"
    on.pointerdown={if event.button == 0 { hand.press(event.id, frame.point_of(event)) }}
    on.pointermove={hand.slide(event.id, frame.point_of(event))}
    on.pointerup={hand.lift(event.id, frame.point_of(event))}
    on.pointercancel={hand.cancel(event.id)}
    on.keydown={keyboard.press_on_map(event)}
    on.contextmenu={event.prevent_default()}
  >
    <clipPath id="inside-fence"><rect width={grid.site_width} height={grid.site_height}/></clipPath>
    <scenery.LaneMask/>
    <scenery.Surroundings/>
    <g clip-path="url(#inside-fence)">
      <rect width={grid.site_width} height={grid.site_height} fill="white"/>
      <Tints forecast={forecast}/>
      <scenery.Contours/>
    </g>
    <scenery.Road/>
    <scenery.Fence/>
    <scenery.NorthArrow/>
    <water.Streams forecast={forecast}/>
    // A trap that's being moved leaves its old ground.
    <works.Works layout={if hand.move is none { plan.current } else { hand.preview }}>
      <water.Ponds forecast={forecast}/>
    </works.Works>
    if hand.draft is some(piece) {
      <works.Draft piece={piece} is_refused={hand.objection is not none}/>
    }
    if hand.raindrop is some(start) { <water.Trail forecast={forecast} start={start}/> }
    if hand.peg is some(spot) { <works.Peg spot={spot}/> }
    <path
      class="crosshair"
      d="M {paths.pair(keyboard.crosshair.center())} m -4,0 h 3 m 2,0 h 3 m -4,-4 v 3 m 0,2 v 3"
    />
  </svg>
}
