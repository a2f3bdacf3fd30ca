// The parts of the map that never change.
import ./frame
import ./geometry { Point }
import ./grid
import ./outlines
import ./paths
import ./terrain

const creek = paths.curve([
  Point(220, 20), Point(150, 38), Point(124, 30), Point(110, 38), Point(112, 52), Point(107, 68),
  Point(97, 77), Point(84, 78), Point(80, 90), Point(90, 150),
])

const road = paths.straight(terrain.road)

const trees = [
  Point(-5, 4), Point(-4, 47), Point(-6, 63), Point(105, 30), Point(122, 66), Point(127, 71),
  Point(14, -9),
  Point(21, -12),
  Point(62, 90),
]

const reeds = [
  Point(104, 2), Point(110, 0), Point(115, 3), Point(112, 7), Point(116, 11), Point(124, 14),
]

// There's a contour every 25 cm, and a heavy one at each whole meter.
const contour_levels: List<Int> = List.filled_by(24, i => 40_000 + 250 * i)
const light_contours = contours_at(contour_levels.filter(level => level % 1000 != 0))
const heavy_contours = contours_at(contour_levels.filter(level => level % 1000 == 0))

data HeightLabel { meters: Int, at: Point }

const height_labels = [
  label_near(42, Point(14, 62)),
  label_near(43, Point(25, 34)),
  label_near(44, Point(38, 24)),
  label_near(43, Point(78, 24)),
  label_near(42, Point(90, 44)),
  label_near(42, Point(14, 28)),
]

fn contours_at(levels: [Int]) -> Text {
  paths.shape(levels.flat_map(level => outlines.at_level(terrain.natural_ground, level)))
}

fn label_near(meters: Int, wanted: Point) -> HeightLabel {
  contour = outlines.at_level(terrain.natural_ground, meters * 1000).flat_map(points => points)
  at = contour.min_by(point => point.distance_to(wanted)) else panic("no ground is that high")
  HeightLabel { meters, at }
}

pub view Surroundings() {
  <path class="marsh" d="M 50,-70 Q 36,0 70,0 H 100 V 26 Q 110,30 124,24 T 220,10 V -70 Z"/>
  for i, reed in reeds key i {
    <path
      class="reed"
      d="M {paths.pair(reed)} m -1.4,0 h 2.8 m -1.4,0 v -2 m 0,2 l -1,-1.5 m 1,1.5 l 1,-1.5"
    />
  }
  <path class="creek-bank" d={creek}/>
  <path class="creek" d={creek}/>
  for top in [-4, 10, 43, 57] {
    <path
      class="house"
      d="M -17,{top} h 8 v 10 h -8 z l 4,3 m 0,0 l 4,-3 m -4,3 v 4 m 0,0 l -4,3 m 4,-3 l 4,3"
    />
  }
  for i, tree in trees key i { <circle class="tree" cx={tree.x} cy={tree.y} r="2.4"/> }
}

pub view Contours() {
  <path class="contour" d={light_contours}/>
  <path class="contour heavy" d={heavy_contours}/>
  for i, label in height_labels key i {
    <text class="height" x={label.at.x} y={label.at.y}>"{label.meters} m"</text>
  }
}

// The road is see-through, since its runoff has a tint too.
pub view Road() {
  <path class="shoulders" d={road} stroke-width={2.0 * terrain.road_half_width}/>
  <path class="road" d={road} stroke-width={terrain.lane_width}/>
  <path class="road-middle" d={road}/>
  <text class="road-name" transform="translate(52.1 40.2) rotate(63.4)">"HAUL ROAD"</text>
  <path class="street" d="M -130,78 H 68"/>
  <path class="road-middle" d="M -130,78 H 68"/>
  <path
    class="grate"
    d="M 24.5,74.3 h 5 v 2.6 h -5 Z m 1.25,0 v 2.6 m 1.25,0 v -2.6 m 1.25,0 v 2.6"
  />
}

// A piece's outline is wider than its patches, and this trims it at the lane's edge.
pub view LaneMask() {
  <mask id="off-the-lane" maskUnits="userSpaceOnUse">
    <rect x={frame.left} y={frame.top} width={frame.width} height={frame.height} fill="white"/>
    <path d={road} stroke="black" stroke-width={terrain.lane_width} stroke-linecap="round"/>
  </mask>
}

pub view Fence() {
  <path
    class="fence"
    d="M 52,{grid.site_height} H 0 V 0 H {grid.site_width} V {grid.site_height} H 60.5"
  />
  <path class="scale" d="M 0,71.6 v 1 h 10 v -1"/>
  <text class="height" x="-4" y="72">"10 m"</text>
}

pub view NorthArrow() {
  <g id="north" transform="translate(110 6)">
    <circle r="5"/>
    <path d="M 0,-4.2 l 2,4.2 l -2,-1 l -2,1 Z"/>
    <text y="2.2">"N"</text>
  </g>
}
