// Where water goes from each patch. It depends on the ground, and not on the storm.
import ./grid { Patch }
import ./terrain { Exit }

// Where running water first stops: in one of the ponds, or beyond the fence.
pub type Sink = pond(index: Size) | exit(Exit)

// A hollow that fills before it spills, such as a trap or the ground behind a berm. Its capacity is
// in liters, and `way_out` leads from its lowest patch up to the lip that it spills over.
pub data Pond { patches: List<Patch>, capacity: Size, way_out: List<Patch>, spills_to: Sink }

pub type Drainage {
  // The neighbor that each patch drains to. It's none outside the fence and at a pond's bottom.
  pub readonly next: List<Patch?>,
  pub readonly sinks: List<Sink>,
  pub readonly ponds: List<Pond> = [],
  // The site's patches, each of them later than all that its water passes through.
  pub readonly uphill_order: List<Patch> = [],
}
  claim @next.size == grid.patch_count and @sinks.size == grid.patch_count
  claim every sink in @sinks { sink.is_before(@ponds.size) }
  // A pond only spills to an earlier one, so water can't go round in a circle.
  claim every i, pond in @ponds { pond.spills_to.is_before(i) }

pub spec fn Sink.is_before(self, limit: Int) -> Bool {
  match self {
    :pond(index) => index < limit
    :exit(_) => true
  }
}

pub fn Drainage.new() -> Drainage {
  Drainage {
    next: List.filled(grid.patch_count, none),
    sinks: grid.all_patches.map(patch => Sink.exit(terrain.exit_beside(patch))),
  }
}

// Sends a patch's water to a neighbor whose own way down is already known.
pub fn Drainage.link(edit self, patch: Patch, next: Patch) {
  @next[patch] = next
  @sinks[patch] = @sinks[next]
  @uphill_order.push(patch)
}

// Starts a pond at its bottom. The way down from its lip has to be known already.
pub fn Drainage.add_pond(edit self, patches: [Patch], capacity: Size, way_out: [Patch]) {
  (bottom, lip) = (way_out[0], way_out[way_out.size - 1])
  @ponds.push(Pond { patches, capacity, way_out, spills_to: @sinks[lip] })
  @sinks[bottom] = :pond(@ponds.size - 1)
  @uphill_order.push(bottom)
}

pub fn Pond.bottom(self) -> Patch { @way_out[0] }
pub fn Pond.lip(self) -> Patch { @way_out[@way_out.size - 1] }
