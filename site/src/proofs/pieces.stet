// Why walking a line finds every patch that it enters.
part of pieces

// A line misses by as much when it's mirrored, so the walk can count its steps without signs.
proof fn miss_is_mirrored(patch: Patch, from: Spot, to: Spot) {
  spec across = (to.column - from.column).abs()
  spec down = (to.row - from.row).abs()
  spec x = (grid.column_of(patch) - from.column).abs()
  spec y = (grid.row_of(patch) - from.row).abs()

  require is_between(patch, from, to)

  claim miss(patch, from, to) == 2 * (x * down - y * across).abs() - across - down
}

// Moving one patch along a diagonal changes `x * down - y * across` by `across + down`, which is
// the whole width of the range that a touched patch can have.
proof fn one_fits_each_diagonal(across: Int, down: Int, steps: Int, x: Int, other_x: Int) {
  require 2 * (x * down - (steps - x) * across).abs() < across + down
  require 2 * (other_x * down - (steps - other_x) * across).abs() <= across + down
  claim x == other_x
}

// Of the patches that are as many steps from its start, a line that enters one touches no other.
proof fn enters_one_at_a_time(entered: Patch, touched: Patch, from: Spot, to: Spot) {
  require is_between(entered, from, to) and miss(entered, from, to) < 0
  require is_between(touched, from, to) and miss(touched, from, to) <= 0
  require grid.steps_apart(entered, from.patch()) == grid.steps_apart(touched, from.patch())
  claim entered == touched

  miss_is_mirrored(entered, from, to)
  miss_is_mirrored(touched, from, to)
  one_fits_each_diagonal(
    (to.column - from.column).abs(),
    (to.row - from.row).abs(),
    grid.steps_apart(entered, from.patch()),
    (grid.column_of(entered) - from.column).abs(),
    (grid.column_of(touched) - from.column).abs(),
  )
}
