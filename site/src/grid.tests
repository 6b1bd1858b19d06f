test "neighbors are found across the edges" {
  expect neighbor(cell_at(0, 0), :northwest) == cell_at(159, 159)
  expect neighbor(cell_at(159, 7), :east) == cell_at(0, 7)
}

test "a neighbor is one step along its heading" (cell: Cell, heading: Heading) {
  here = offset(cell, vec2(0, 0))
  expect offset(neighbor(cell, heading), here) == vec2(F64(heading.dx), F64(heading.dy))
}

test "a cell is the nearest one to a place inside it" (cell: Cell) {
  expect nearest(offset(cell, vec2(0, 0)) + vec2(0.4, -0.4)) == cell
}
