test "two piles balance about a point that's nearer the heavier, across the grid's edge" {
  var piles: List<Size> = List.filled(grid.cell_count, 0)
  piles[grid.cell_at(-2, 5)] = 3
  piles[grid.cell_at(6, 5)] = 1
  mass = Mass.of(piles, vec2(1, 1))
  expect (mass.grains, mass.center, mass.inertia, mass.reach) == (4, vec2(0, 5), 48.0, 6.0)
}

test "with no grains, the center stays where it was" {
  expect Mass.of(List.filled(grid.cell_count, 0), vec2(3, 4)).center == vec2(3, 4)
}
