import ./helpers { moved, run }

test "a gently spinning moon comes to rest, and stays there" {
  var moon = Moon(:potato, 0.2)
  run(edit moon, 6)
  settled = copy moon.rubble.piles
  run(edit moon, 2)
  expect moved(settled, moon.rubble.piles) == 0
}

test "a fast spin slides grains outward, which slows it and keeps its angular momentum" {
  var moon = Moon(:ball, 0.6)
  before = moon.mass.inertia
  run(edit moon, 2)
  expect moon.mass.inertia > before * 1.02
  expect (moon.spin.rate * moon.mass.inertia / (0.6 * before) - 1.0).abs() < 0.002
}
