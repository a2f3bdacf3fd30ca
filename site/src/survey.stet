// Works out the drainage of some ground, by imagining a flood that rises from beyond the fence. The
// flood reaches each patch by its lowest way out, and pours into each hollow over the lip that the
// hollow would spill from. The method is known as priority flood.
import ./drainage { Drainage }
import ./grid { Patch }

// A slanting berm leaves puddles in the grid's corners. Water runs on through any hollow that holds
// fewer liters than this.
const smallest_pond = 1500

type Stage = dry | at_shore | flooded

// A patch that's waiting for the flood, after its height.
type Waiting = (Int, Patch)

type Flood { ground: [Int], stages: List<Stage>, shore: Heap<Waiting>, drainage: Drainage }

pub fn drainage_of(ground: [Int]) -> Drainage {
  stages = List.filled(grid.patch_count, Stage.dry)
  var flood = Flood { ground, stages, shore: Heap(), drainage: Drainage() }
  for patch in grid.all_patches {
    if not grid.is_on_site(patch) { flood.reach(patch) }
  }

  while flood.shore.pop(is_lower) is some((_, patch)) { flood.cover(patch) }
  flood.drainage
}

fn is_lower(a: Waiting, b: Waiting) -> Bool { a < b }

fn Flood.reach(edit self, patch: Patch) {
  if @stages[patch] != :dry { return }
  @stages[patch] = :at_shore
  @shore.push((@ground[patch], patch), is_lower)
}

fn Flood.cover(edit self, patch: Patch) {
  if grid.is_on_site(patch) { @drainage.link(patch, @steepest_way_down(patch)) }
  @stages[patch] = :flooded
  for neighbor in grid.neighbors(patch) {
    is_in_hollow = @stages[neighbor] == :dry and @ground[neighbor] < @ground[patch]
    if is_in_hollow { @fill_hollow(patch, neighbor) } else { @reach(neighbor) }
  }
}

fn Flood.steepest_way_down(self, patch: Patch) -> Patch {
  ways = grid.neighbors(patch).filter(next => @stages[next] == :flooded)
  ways.max_by(next => @steepness(patch, next)) else panic("the flood came from a neighbor")
}

// A corner is about 7/5 as far away as a side.
fn Flood.steepness(self, from: Patch, to: Patch) -> Int {
  is_corner = grid.row_of(from) != grid.row_of(to) and grid.column_of(from) != grid.column_of(to)
  (@ground[from] - @ground[to]) * if is_corner { 5 } else { 7 }
}

fn Flood.fill_hollow(edit self, lip: Patch, entrance: Patch) {
  level = @ground[lip]
  to_entrance = @paths_to(entrance, level)
  patches = [entrance] + to_entrance.keys()
  capacity = patches.sum(patch => level - @ground[patch]) * grid.patch_area
  if capacity < smallest_pond {
    @drainage.link(entrance, lip)
    for patch, next in to_entrance { @drainage.link(patch, next) }
  } else {
    bottom = @deepest(patches)
    @drainage.add_pond(patches, capacity, follow(to_entrance, bottom) + [lip])
    for patch, next in @paths_to(bottom, level) { @drainage.link(patch, next) }
  }

  for patch in patches { @stages[patch] = :flooded }
  for patch in patches.flat_map(grid.neighbors) { @reach(patch) }
}

// A trap's floor is flat, and the second part of the key picks its middle.
fn Flood.deepest(self, patches: [Patch]) -> Patch {
  patches.min_by(patch => (@ground[patch], grid.neighbors(patch).sum(next => @ground[next])))
    else panic("a hollow has a patch")
}

// For each other patch of the hollow that `goal` is in, the next step of a low path to `goal`. A
// step is always listed before the patches that lead to it.
fn Flood.paths_to(self, goal: Patch, level: Int) -> Map<Patch, Patch> {
  var steps = Map<Patch, Patch>(), edge = Heap<Waiting>()
  edge.push((@ground[goal], goal), is_lower)
  while edge.pop(is_lower) is some((_, patch)) {
    for neighbor in grid.neighbors(patch) {
      is_in_hollow = @stages[neighbor] == :dry and @ground[neighbor] < level
      if not is_in_hollow or neighbor == goal or steps.has(neighbor) { continue }
      steps[neighbor] = patch
      edge.push((@ground[neighbor], neighbor), is_lower)
    }
  }

  steps
}

fn follow(steps: Map<Patch, Patch>, start: Patch) -> List<Patch> {
  var path: List<Patch> = [start]
  while steps.get(path[path.size - 1]) is some(next) { path.push(next) }
  path
}
