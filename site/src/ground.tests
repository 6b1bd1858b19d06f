test "a slide uncovers fresh gravel, which darkens again" {
  var ground = Ground()
  for _ in 0..20 { ground.follow_slide(0, :east) }
  expect ground.patches[0].freshness > 0.8
  expect 0.0 < ground.patches[1].freshness < ground.patches[0].freshness
  expect ground.patches[2].freshness == 0.0

  for _ in 0..900 { ground.age([0], 0.1) }
  expect ground.patches[0].freshness < 0.05
}

test "gravel grips less after a slide, until it settles" (cell: Cell) {
  var ground = Ground()
  settled = ground.grip(cell)
  ground.follow_slide(cell, :south)
  expect 0 < ground.grip(cell) < settled

  for _ in 0..20 { ground.age([cell], 0.1) }
  expect ground.grip(cell) == settled
}
