import ./helpers { grains_in, hold_spin, in_pieces, moved, of_balls, run, turned_peanut, wear_down }

test "a gently spinning moon comes to rest, and stays there" {
  var moon = Moon(:potato, 0.2)
  run(edit moon, 6)
  settled = copy moon.rubble.piles
  run(edit moon, 2)
  expect moved(settled, moon.rubble.piles) == 0
}

test "a fast spin slides grains outward, which slows it and keeps its angular momentum" {
  var moon = Moon(:ball, 0.6)
  before = moon.mass.inertia
  run(edit moon, 2)
  expect moon.mass.inertia > before * 1.02
  expect (moon.spin.rate * moon.mass.inertia / (0.6 * before) - 1.0).abs() < 0.002
}

test "a spin just over the limit sheds gravel from the tips alone" {
  var moon = Moon(:peanut, 0.48)
  while moon.rubble.flying.size < 50 { moon.step() }
  expect grains_in(moon.rubble.flying).all(grain => moon.spin.to_moon(grain.at.xy()).x.abs() > 30.0)
}

test "a fast spin sheds a lot of gravel, and some of it escapes" {
  var moon = Moon(:peanut, 0.6)
  before = moon.rubble.census()
  run(edit moon, 12)
  after = moon.rubble.census()
  expect after.on_moon < before.on_moon - 1000
  expect after.escaped > before.escaped
}

test "40 seconds at the fastest spin never put over 32,000 grains in flight, or lose one" {
  set_time_limit(5m)
  var moon = Moon(each(Shape.all), 0.9)
  moon.set_ground(each(GroundKind.all))
  for _ in 0..40 * 60 {
    hold_spin(edit moon, 0.9, 1)
    heap = moon.rubble
    expect heap.flying.size <= 32_000
    expect heap.piles.sum() + heap.flying.size + heap.escaped == 300_000
  }
}

test "a ball that's spun into a ring stops shedding when it stops spinning" {
  set_time_limit(5m)
  var moon = Moon(:ball, 0.9)
  wear_down(edit moon, 50_000)
  expect moon.pile_at(vec2(0, 0)) is none

  hold_spin(edit moon, 0.0, 6 * 60)
  expect moon.lately_shed < 1.0
}

test "without spin, a moon of any shape puts no grain in flight" (seed: u16) {
  set_time_limit(5m)
  var moon = in_pieces(seed, 12.0)
  for _ in 0..30 {
    moon.step()
    expect moon.rubble.flying.is_empty()
  }
}

// A still moon with a small piece this far from the large one's middle, in any direction and on any
// ground.
fn with_far_piece(seed: u16, distance: F64) -> Moon {
  var dice = Dice(seed)
  far = geometry.direction(dice.between(0.0, 6.28)) * distance
  var moon = of_balls([(vec2(0, 0), 16.0), (far, dice.between(5.0, 8.0))], seed)
  moon.set_ground(GroundKind.all[dice.below(3)])
  moon
}

test "a still moon of any length puts no grain in flight, and gains no spin" (seed: u16, out: u8) {
  set_time_limit(5m)

  // No place on the grid is over 114 cells away.
  var moon = with_far_piece(seed, 114.0 - F64(out % 90))
  for _ in 0..30 {
    moon.step()
    expect moon.rubble.flying.is_empty() and moon.spin.rate == 0.0
  }
}

test "a still moon of any length lets a cloud over its tip land, and comes to rest" {
  set_time_limit(10m)
  distance = each(55, 60, 65, 70, 75, 80, 90)
  var moon = with_far_piece(u16(distance + each(0, 1)), F64(distance))
  tip = moon.mass.cells.filter(cell => moon.place_of(cell).length() > moon.mass.reach - 5.0)
  for k in 0..500 {
    kick = Vec3.of(moon.dice.in_disc() * 2.0, 0.5)
    moon.throw(tip[k % tip.size], kick)
  }

  expect moon.rubble.flying.size > 100
  for _ in 0..5 * 60 {
    run(edit moon, 1)
    expect moon.lately_shed == 0.0
    if moon.lately_slid < 10.0 and moon.rubble.flying.size < 100 { break }
  }

  expect moon.lately_slid < 10.0 and moon.rubble.flying.size < 100
  expect moon.spin.rate.abs() < 0.005
}

test "a slow spin sheds nothing" (shape: Shape) {
  var moon = Moon(shape, 0.3)
  run(edit moon, 2)
  expect moon.rubble.flying.is_empty()
}

test "a grain that's tossed gently falls back, and one that's hurled escapes" {
  var moon = Moon(:ball, 0.0)
  before = moon.rubble.census()
  moon.throw(0, geometry.vec3(0, 0, 8))
  moon.throw(0, geometry.vec3(0, 0, 80))
  expect moon.rubble.flying.size == 2
  run(edit moon, 3)
  expect moon.rubble.census().on_moon == before.on_moon - 1
  expect moon.rubble.escaped == before.escaped + 1
}

test "a crowded sky is thinned, but not near the moon" {
  var moon = Moon(:ball, 0.0)
  for k in 0..34_000 {
    at = geometry.vec3(if k % 5 == 0 { 40 } else { 100 }, 0, 0)
    moon.rubble.recall(Grain { at, velocity: Vec3.zero() })
  }

  for _ in 0..20 { moon.step() }
  expect moon.rubble.flying.size == most_unpoured
  expect grains_in(moon.rubble.flying).count(grain => grain.at.x < 50.0) == 6800
}

test "a sky that's crowded near the moon is thinned there too, but a scoopful is kept" {
  var moon = Moon(:ball, 0.0)
  for k in 0..34_000 {
    at = geometry.vec3(if k < 4000 { 100 } else { 35 }, 0, 0)
    moon.rubble.recall(Grain { at, velocity: Vec3.zero(), is_held: k >= 20_000 })
  }

  moon.step()
  grains = grains_in(moon.rubble.flying)
  expect (grains.size, grains.count(grain => grain.is_held)) == (30_000, 14_000)

  // A fifth of the loose grains have gone, near and far alike.
  expect 3100 < grains.count(grain => grain.at.x > 50.0) < 3300
}

test "a sky is thinned even if all its grains are at the very middle" {
  var moon = Moon(:ball, 0.0)
  for _ in 0..31_000 { moon.recall(Vec3.zero(), Vec3.zero()) }
  moon.thin_the_sky()
  expect moon.rubble.flying.size == 30_000
}

test "a crowded sky keeps all that's been poured, beside its 30,000 other grains" {
  var moon = Moon(:peanut, 0.0)
  for k in 0..45_000 {
    moon.recall(geometry.vec3(100, 0, 0), Vec3.zero(), is_poured: k % 5 == 0)
  }

  moon.step()
  expect (moon.rubble.flying.size, moon.rubble.flying.poured()) == (39_000, 9000)
}

test "spin cancels gravity where Kepler's third law says that it should" {
  ball = Moon(:ball, 0.25)
  radius_cubed = F64(ball.mass.grains) / 3.0 / (4.0 / 3.0 * 3.1416)
  expected = (radius_cubed * (gravity.ball_limit / 0.25).powi(2)).cbrt()
  found = ball.balance_distance(vec2(0, 1)) else 0.0
  expect (found - expected).abs() < 1.0
  expect Moon(:ball, 0.0).balance_distance(vec2(0, 1)) is none
}

test "spin pushes a resting grain straight out from the axis, by the square of the rate" {
  ball = Moon(:ball, -0.5)
  cell = grid.nearest(ball.mass.center + vec2(0, 20))
  forces = ball.forces_on(cell)
  expect (forces.spin.y - 250).abs() <= 7 and forces.spin.x.abs() <= 7 and forces.spin.z == 0
  expect forces.gravity.y < -400 and forces.gravity.z < -300
}

test "spin pulls on every pile from the center of mass, however far the moon has turned" {
  var peanut = Moon(:peanut, 0.3)
  run(edit peanut, 3)
  expect peanut.mass.center.length() > 1.0
  for cell in peanut.mass.cells {
    exact = grid.offset(cell, peanut.mass.center) * (peanut.spin.rate.powi(2) * 50.0)
    given = peanut.forces_on(cell).spin
    expect (F64(given.x) - exact.x).abs() <= 1.0 and (F64(given.y) - exact.y).abs() <= 1.0
    expect given.z == 0
  }
}

fn too_steep(moon: Moon) -> Int {
  piles = moon.rubble.piles
  List
    .filled_by(grid.cell_count, cell => Cell(cell))
    .filter(cell => piles[cell] > 0)
    .count(
      cell => slope.steepest(piles, cell, moon.forces_on(cell)).steepness > moon.ground.grip(cell)
    )
}

test "every pile gets its turn, so a moon settles until no slope exceeds its grip" {
  set_time_limit(5m)
  var moon = Moon(each(Shape.all), 0.2)
  (kind, seconds) = each((GroundKind.sand, 60.0), (:gravel, 15.0), (:boulders, 15.0))
  moon.set_ground(kind)
  expect too_steep(moon) > 0
  run(edit moon, seconds)
  expect too_steep(moon) == 0
}

test "the landslides stop on a peanut that's worn down to a pebble" {
  set_time_limit(5m)
  var moon = Moon(:peanut, 0.9)
  moon.set_ground(each(GroundKind.all))
  wear_down(edit moon, 700)
  hold_spin(edit moon, 0.0, 60 * 60)
  expect not moon.mass.is_spent()
  expect moon.lately_slid < 1.0
}

test "a still moon of any shape comes to rest" {
  set_time_limit(5m)
  var moon = in_pieces(u16(each(0..8)), each(4.0, 8.0))
  kind = each(GroundKind.all)
  moon.set_ground(kind)
  for _ in 0..90 {
    run(edit moon, 1)
    if moon.lately_slid < 0.01 { break }
  }

  // Gravity is too coarse for a scrap of under 500 grains, and on sand one of these never settles.
  expect moon.lately_slid < 0.01 or (kind is :sand and moon.mass.grains < 500)
}

test "a place in the sky finds the pile that has turned under it, and up is away from the moon" {
  moon = turned_peanut()
  tip = grid.nearest(moon.mass.center + vec2(40, 0))
  expect moon.pile_at(vec2(28.28, 28.28)) == some(tip)
  expect moon.pile_at(vec2(28.28, -28.28)) is none
  expect moon.up_at(tip).x > 0.4 and moon.up_at(tip).y > 0.4
}

test "a quake starts at the ground that has turned under it" {
  var moon = turned_peanut()
  moon.shake(vec2(21.2, 21.2), 1.0)
  moon.step()
  expect moon.ground.patches[grid.nearest(moon.mass.center + vec2(30, 0))].looseness == 1.0
}

test "a grain hits the ground that has turned under it, from above or below" {
  (moon, side) = (turned_peanut(), each(1.0, -1.0))
  tip = grid.nearest(moon.mass.center + vec2(40, 0))
  (margin, expected) = each((0.1, none), (-0.1, some(tip)))
  at = geometry.vec3(28.28, 28.28, (F64(moon.rubble.piles[tip]) / 6.0 + margin) * side)
  grain = Grain { at, velocity: Vec3.zero() }
  expect flight.pile_hit(grain, moon.rubble.piles, moon.mass, moon.spin) == expected
}

test "a thrown grain keeps the speed of the turning ground" {
  var moon = Moon(:ball, 0.5)
  moon.throw(grid.nearest(moon.mass.center + vec2(20, 0)), geometry.vec3(0, 0, 3))
  expect (moon.rubble.flying.get(0).velocity - geometry.vec3(0, 10, 3)).length() < 0.7
}

test "a grain that lands gives the moon its angular momentum" {
  var moon = Moon(:ball, 0.0)
  moon.recall(geometry.vec3(20, 0, 1), geometry.vec3(0, 30, 0))
  moon.land(0, grid.nearest(moon.mass.center + vec2(20, 0)))
  expect (moon.spin.rate * moon.mass.inertia - 600.0).abs() < 0.01
}

// Whether the top grain of a pile this tall, this far east of the center, would be shed.
fn is_shed_from(rate: F64, distance: F64, pile: Int) -> Bool {
  var moon = Moon(:ball, rate)
  cell = grid.nearest(moon.mass.center + vec2(distance, 0))
  for _ in 0..pile {
    moon.recall(Vec3.zero(), Vec3.zero())
    moon.rubble.land(0, cell)
  }

  moon.is_over_the_brink(cell)
}

test "a grain is shed if it slides off the rim or 62 cells out, where spin beats gravity" {
  // At this spin the two cancel about 42 cells out.
  expect is_shed_from(0.4, 44.0, 1)
  expect not is_shed_from(0.4, 40.0, 1) and not is_shed_from(0.4, 44.0, 2)
  expect is_shed_from(0.4, 63.0, 2) and not is_shed_from(0.4, 61.0, 2)
  expect not is_shed_from(0.0, 63.0, 2) and not is_shed_from(0.0, 61.0, 1)
  expect not is_shed_from(0.1, 70.0, 1)
}

test "of 34,000 grains that land at once, 30,000 roll on and the rest wait where they fell" {
  set_time_limit(2m)
  var moon = Moon(:ball, 0.0)
  for _ in 0..34_000 { moon.recall(geometry.vec3(0, 0, 1), Vec3.zero()) }
  expect moon.rubble.flying.size == 34_000
  moon.fly()
  expect moon.rubble.flying.is_empty()
  expect 4000 < moon.rubble.piles[grid.nearest(moon.mass.center)] < 4500
}

test "in 20 seconds a still clover slumps most on sand, and least on boulders" {
  set_time_limit(5m)
  (kind, fewest, most) =
    each((GroundKind.sand, 22_001, 300_000), (:gravel, 10_000, 20_000), (:boulders, 3000, 9000))
  var moon = Moon(:clover, 0.0)
  moon.set_ground(kind)
  fresh = copy moon.rubble.piles
  run(edit moon, 20)
  expect fewest <= moved(fresh, moon.rubble.piles) <= most
}
