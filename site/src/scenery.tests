test "each height is written between a lower patch and a higher one" {
  for label in height_labels {
    beside = grid.site_patches.filter(patch => grid.center_of(patch).distance_to(label.at) <= 2.0)
    heights = beside.map(patch => terrain.natural_ground[patch]).sorted()
    expect heights[0] < label.meters * 1000 <= heights[heights.size - 1]
  }
}
