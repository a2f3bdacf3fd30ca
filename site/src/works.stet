// Draws the berms, ditches and traps.
import ./gesture
import ./grid { Spot }
import ./layout { Layout }
import ./paths
import ./pieces { Kind, Piece }

// Ditches go over berms, as they do when the ground is dug. The children are the standing water,
// which covers the end of a ditch but not the rim of a trap.
pub view Works(layout: Layout, children: view()) {
  <g id="works" mask="url(#off-the-lane)">
    <Layer layout={layout} kind={:berm}/>
    <Layer layout={layout} kind={:ditch}/>
    children()
    <Layer layout={layout} kind={:trap}/>
  </g>
}

view Layer(layout: Layout, kind: Kind) {
  for i, piece in layout.pieces key i {
    if piece.kind() == kind {
      <Shape piece={piece} is_planned={not layout.dug.has(piece)}/>
    }
  }
}

pub view Draft(piece: Piece, is_refused: Bool) {
  <g
    id="draft"
    class.refused={is_refused}
    mask={if is_refused { "none" } else { "url(#off-the-lane)" }}
  >
    <Shape piece={piece}/>
  </g>
}

pub view Peg(spot: Spot) {
  <g id="peg" transform="translate({spot.center().x} {spot.center().y})">
    <circle r={gesture.peg_radius}/>
    <path d="M -0.8,1.8 V -1.7 l 2.4,1 l -2.4,1"/>
  </g>
}

view Shape(piece: Piece, is_planned: Bool = false) {
  <g class="piece-{piece.kind().name}" class.planned={is_planned}>
    <path class="edge" stroke-width={gesture.line_width} d={outline(piece)}/>
    <path class="body" d={outline(piece)}/>
    <path class="marks" d={outline(piece)}/>
  </g>
}

fn outline(piece: Piece) -> Text {
  :trap(center) = piece else return paths.straight(piece.line())
  side = pieces.trap_meters
  "M {paths.pair(center.center())} m -{side / 2} -{side / 2} h {side} v {side} h -{side} Z"
}
