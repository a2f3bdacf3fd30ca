import ./samples { berm, ditch, trap }

expect berm(1, 1, 31, 41).meters() == 50
expect berm(1, 1, 31, 41).minutes() == 25
expect ditch(1, 1, 31, 41).minutes() == 50
expect trap(21, 21).minutes() == 35

test "a trap at the corner moves in until all nine patches are on the site" {
  expect trap(99, 69) == trap(97, 67)
  expect trap(99, 69).footprint().count(grid.is_on_site) == 9
}

test "a line joins its ends with no gap, whichever way it's drawn" (from: Spot, to: Spot) {
  piece = Piece.berm(from, to)
  patches = piece.footprint()
  expect patches == Piece.berm(to, from).footprint()
  expect patches.has(from.patch()) and patches.has(to.patch())
  expect patches.all(patch => grid.center_of(patch).offset_from(piece.line()).away < 1.5)
  for i in 1..patches.size {
    expect grid.center_of(patches[i - 1]).distance_to(grid.center_of(patches[i])) == 2.0
  }
}

test "measured in meters, each point of a drawn line is on one of its patches" (
  from: Spot,
  to: Spot,
) {
  centers = Piece.ditch(from, to).footprint().map(grid.center_of)
  for step in 0..=200 {
    point = from.center().toward(to.center(), F64(step) / 200.0)
    expect centers.any(
      center => max((point.x - center.x).abs(), (point.y - center.y).abs()) < 1.001
    )
  }
}

test "every line that fits the site is measured to the nearest meter, and timed by that" {
  for column in 1..=grid.site_columns {
    for row in 1..=grid.site_rows {
      (from, to) = (Spot { column: 1, row }, Spot { column, row: 1 })
      meters = Piece.berm(from, to).meters()
      squared = 4 * ((column - 1).pow(2) + (row - 1).pow(2))
      expect max(2 * meters - 1, 0).pow(2) <= 4 * squared < (2 * meters + 1).pow(2)
      expect Piece.berm(from, to).minutes() == (meters + 1) / 2
      expect Piece.ditch(to, from).minutes() == meters
    }
  }
}
