// What the pieces do to the ground. That's all they do, and the water then finds its own way.
import ./grid { Patch }
import ./layout { Layout }
import ./pieces { Piece }
import ./terrain { natural_ground }

// These are in millimeters, as the ground is.
pub const berm_height = 450
pub const ditch_depth = 400
pub const deepest_ditch = 1200
pub const trap_depth = 800

// The ground is always dug afresh from the natural slope, so a removed piece leaves no trace.
pub fn ground_with(layout: Layout) -> List<Int> {
  claim result.size == grid.patch_count

  // A truck never meets a bank or a hole.
  claim every patch: Patch {
    if terrain.is_road(patch) { result[patch] == natural_ground[patch] }
  }

  // Each job below changes only its piece's patches, and none of those is the road's.
  prove every piece in layout.pieces {
    every patch: Patch {
      not (terrain.is_road(patch) and piece.footprint().has(patch))
    }
  }

  var ground = copy natural_ground
  for piece in layout.pieces {
    if piece is :berm(_, _) { heap_up(edit ground, piece.footprint()) }
  }

  // Digging comes last, so it cuts through a berm whichever was placed first.
  for piece in layout.pieces {
    match piece {
      :berm(_, _) => {}
      :ditch(_, _) => cut_ditch(edit ground, piece.footprint())
      :trap(_) => dig_trap(edit ground, piece.footprint())
    }
  }

  ground
}

// The patches that the ditches and traps dig out.
pub fn cuts_in(layout: Layout) -> Set<Patch> {
  digs = layout.pieces.filter(piece => piece is not :berm(_, _))
  Set.of(digs.flat_map(piece => piece.footprint()))
}

// How far a piece would raise or lower each patch of the bare ground, if it were alone.
pub fn changes_by(piece: Piece) -> List<Int> {
  var ground = copy natural_ground
  match piece.kind() {
    :berm => heap_up(edit ground, piece.footprint())
    :ditch => cut_ditch(edit ground, piece.footprint())
    :trap => dig_trap(edit ground, piece.footprint())
  }

  grid.all_patches.map(patch => ground[patch] - natural_ground[patch])
}

// A ditch whose ends are level falls from its first.
pub fn is_upper_end(first: Patch, last: Patch) -> Bool {
  natural_ground[first] >= natural_ground[last]
}

spec fn differs_only_at(patches: [Patch], was: [Int], now: [Int]) -> Bool {
  now.size == was.size and every patch: Patch {
    patch >= now.size or patches.has(patch) or now[patch] == was[patch]
  }
}

fn heap_up(edit ground: List<Int>, patches: [Patch]) {
  claim differs_only_at(patches, old ground, ground)

  for patch in patches { ground[patch] = natural_ground[patch] + berm_height }
}

// The bed keeps falling from the higher end, and cuts through a rise as far as the digger can
// reach.
fn cut_ditch(edit ground: List<Int>, patches: [Patch]) {
  claim differs_only_at(patches, old ground, ground)

  last = patches.size - 1
  runs_forward = is_upper_end(patches[0], patches[last])
  var bed = Int.max_value()
  for step in 0..patches.size {
    patch = patches[if runs_forward { step } else { last - step }]
    bed = (bed - 1).clamp(
      natural_ground[patch] - deepest_ditch,
      natural_ground[patch] - ditch_depth,
    )
    ground[patch] = min(ground[patch], bed)
  }
}

// The floor is measured from the lowest point of the rim, so a trap holds as much on any slope.
fn dig_trap(edit ground: List<Int>, patches: [Patch]) {
  claim differs_only_at(patches, old ground, ground)

  floor = lowest_rim(patches) - trap_depth
  for patch in patches { ground[patch] = min(ground[patch], floor) }
}

pub fn lowest_rim(patches: [Patch]) -> Int {
  patches.flat_map(grid.neighbors).map(patch => natural_ground[patch]).min()
    else panic("a trap has a rim")
}
