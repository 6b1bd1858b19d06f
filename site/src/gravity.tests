import ./dice { Dice }
import ./hand { Tool }
import ./helpers { hold_spin, wear_down }
import ./moon { Moon }
import ./shapes { Shape }
import ./world { World }

// Newton's law, a grain at a time, for the grains and their mirror images.
fn exact_pull(piles: [Size], moon_mass: Mass, place: Vec3) -> Vec3 {
  var sum = vec3(0, 0, 0)
  for cell in moon_mass.cells {
    foot = grid.offset(cell, moon_mass.center)
    for level in -piles[cell]..piles[cell] {
      toward = vec3(foot.x, foot.y, (F64(level) + 0.5) / 6.0) - place
      sum += toward / toward.length().powi(3)
    }
  }

  sum * grain_pull / 2.0
}

test "the coarse field is close to the sum over every grain" {
  piles = Shape.peanut.heap(1).piles
  moon_mass = Mass.of(piles, vec2(0, 0))
  field = Field(piles, moon_mass)
  for place in [
    vec3(53, 3, 0), vec3(9, -22, 5), vec3(-14, 2, 26), vec3(25, 5, -22), vec3(0, 150, 9),
  ] {
    exact = exact_pull(piles, moon_mass, place)
    expect (field.at(place) - exact).length() < 0.05 * exact.length()
  }
}

test "a ball pulls as hard as its limit of spin implies" {
  piles: List<Size> = List.filled_by(grid.cell_count, cell => {
    out = grid.offset(cell, vec2(0, 0)).length_squared()
    (max(625.0 - out, 0.0).sqrt() * 6.0).round().to_int_clamped(0, 150)
  })

  field = Field(piles, Mass.of(piles, vec2(0, 0)))
  at_twice_the_radius = ball_limit * ball_limit * 25.0 / 4.0
  expect (field.at(vec3(50, 0, 0)).x / -at_twice_the_radius - 1.0).abs() < 0.02
}

test "the field follows the heap as it changes" {
  (ball, peanut) = (Shape.ball.heap(1).piles, Shape.peanut.heap(1).piles)
  moon_mass = Mass.of(peanut, vec2(0, 0))
  var field = Field(ball, Mass.of(ball, vec2(0, 0)))
  expect field.nodes != Field(peanut, moon_mass).nodes
  for _ in 0..across { field.follow_piles(peanut, moon_mass) }
  expect field.nodes == Field(peanut, moon_mass).nodes
}

// Newton's law at the top of a pile, where the slide rule reads it. A sum over points is no good
// here, since the nearest would outweigh the rest. So each pile is a solid column from its top to
// its mirror image's, which is summed exactly along its length, and a near one is cut in 36.
fn solid_pull(piles: [Size], moon_mass: Mass, place: Vec3) -> Vec3 {
  var sum = vec3(0, 0, 0)
  for cell in moon_mass.cells {
    middle = grid.offset(cell, moon_mass.center) - place.xy()
    (below_top, below_bottom) = (place.z - F64(piles[cell]) / 6.0, place.z + F64(piles[cell]) / 6.0)
    cuts = if middle.length_squared() < 9.0 { 6 } else { 1 }
    for k in 0..cuts * cuts {
      aside = middle + vec2(F64(k % cuts) + 0.5, F64(k / cuts) + 0.5) / F64(cuts) - vec2(0.5, 0.5)
      (to_top, to_bottom) =
        (Vec3.of(aside, below_top).length(), Vec3.of(aside, below_bottom).length())
      sideways = (below_bottom / to_bottom - below_top / to_top) / aside.length_squared()
      sum += Vec3.of(aside * sideways, 1.0 / to_bottom - 1.0 / to_top) / F64(cuts * cuts)
    }
  }

  // A ball of this density would shed at 0.75 radians a second.
  sum * (0.75 * 0.75 * 3.0 / (4.0 * pi))
}

test "solid columns pull as their grains do, from a little way off" {
  piles = Shape.peanut.heap(1).piles
  moon_mass = Mass.of(piles, vec2(0, 0))
  for place in [vec3(53, 3, 0), vec3(9, -22, 5), vec3(-14.5, 2, 26)] {
    exact = exact_pull(piles, moon_mass, place)
    solid = solid_pull(piles, moon_mass, place)
    expect (solid - exact).length() < 0.002 * exact.length()
  }
}

// How far the gravity that the slide rule is given is from Newton's, over a moon's piles.
data Error { mean_percent: F64, worst_percent: F64, mean_degrees: F64, worst_degrees: F64 }

fn surface_error(body: Moon, stride: Int) -> Error {
  piles = body.rubble.piles
  moon_mass = Mass.of(piles, body.mass.center)
  var percents = List<F64>(), degrees = List<F64>()
  for index in 0..moon_mass.cells.size by stride {
    cell = moon_mass.cells[index]
    exact = solid_pull(
      piles,
      moon_mass,
      Vec3.of(grid.offset(cell, moon_mass.center), F64(piles[cell]) / 6.0),
    )
    given = body.forces_on(cell).gravity
    found = vec3(F64(given.x), F64(given.y), F64(given.z)) / 50.0
    percents.push((found - exact).length() / exact.length() * 100.0)
    degrees.push(found.cross(exact).length().atan2(found.dot(exact)) * 180.0 / pi)
  }

  Error {
    mean_percent: percents.sum() / F64(percents.size),
    worst_percent: percents.max() else panic("there's no moon"),
    mean_degrees: degrees.sum() / F64(degrees.size),
    worst_degrees: degrees.max() else panic("there's no moon"),
  }
}

test "on the surface of each fresh shape, gravity is within its bounds" {
  error = surface_error(Moon(each(Shape.all), 0.0), 1)
  expect error.mean_percent < 15.0 and error.worst_percent < 24.0
  expect error.mean_degrees < 3.5 and error.worst_degrees < 10.5
}

// Five turns of spinning, scooping, pouring or striking, which stop with the pointer still pressed.
fn after_play(seed: u16) -> Moon {
  var dice = Dice(seed), world = World(Shape.all[seed % 4], seed)
  for _ in 0..5 {
    world.obey(:release)
    if dice.roll() < 0.4 { world.obey(:set_spin(dice.between(-0.7, 0.7))) }
    world.obey(:press(dice.in_disc() * 0.5, Tool.all[dice.below(3)]))
    for _ in 0..dice.below(60) { world.step() }
    world.obey(:move(dice.in_disc() * 0.7))
    for _ in 0..dice.below(30) { world.step() }
  }

  world.moon
}

test "on the surface of a moon that's being played with, gravity is within its bounds" {
  set_time_limit(10m)
  error = surface_error(after_play(u16(each(0..24))), 3)
  expect error.mean_percent < 16.0 and error.worst_percent < 30.0
  expect error.mean_degrees < 4.5 and error.worst_degrees < 15.0
}

// The blur is the same size on any moon, so it counts for more on a small one.
test "on the surface of a small moon, gravity is weaker than it should be, but still points down" {
  set_time_limit(10m)
  (grains, percent) = each((50_000, 28.0), (10_000, 40.0))
  var body = Moon(:peanut, 0.9)
  wear_down(edit body, grains)
  hold_spin(edit body, 0.2, 5 * 60)
  error = surface_error(body, 1)
  expect error.mean_percent < percent and error.worst_percent < percent + 6.0
  expect error.mean_degrees < 6.0 and error.worst_degrees < 12.0
}

test "a file's gravity is refused if it's the wrong size, too strong or upward, or soon will be" {
  good = Moon(:ball, 0.0).field
  rod = Rod { at: vec2(0, 0), height: 0.2, grains: 300_000.0 }
  expect good.is_sound() and Field { ..good, next_row: 5 }.is_sound()
  for bad in [
    Field { ..good, nodes: [] },
    Field { ..good, next_row: across },
    Field { ..good, next_row: -1 },
    Field { ..good, grains: F64.nan() },
    Field { ..good, nodes: List.filled(node_count, vec3(41, 0, 0)) },
    Field { ..good, nodes: List.filled(node_count, vec3(0, 0, 1)) },
    Field { ..good, next_row: 5, rods: [rod] },
    Field { ..good, next_row: 5, rods: [Rod { ..rod, height: 0.0, grains: 1.0 }] },
    Field { ..good, rods: List.filled(1601, good.rods[0]) },
  ] {
    expect not bad.is_sound()
  }
}

test "the strongest gravity that a file may have overflows no slope, however tall the pile" {
  pull = each(vec3(40, 0, 0), vec3(28, 28, 0), vec3(23, 23, -23), vec3(0, 0, -40))
  tall = grid.cell_at(63, 63)
  heap =
    rubble.Rubble.new(cell => if cell == tall { 299_000 } else if cell % 160 == 62 { 1 } else { 0 })
  var body = Moon.of(heap, 0.9, 1).saved()
  body.mass.center = vec2(0, 0)
  body.field = Field { nodes: List.filled(node_count, pull), grains: 300_000.0, next_row: 1 }
  expect body.field.is_sound()

  opened = Moon.restore(body) else panic("the grains add up")
  for cell in opened.mass.cells {
    expect slope.steepest(opened.rubble.piles, cell, opened.forces_on(cell)).steepness <= 1000
  }
}

test "the whole heap pulls under half as hard as a file's gravity may, even as a ball or a tower" {
  radius = each(0.5, 6.0, 15.0, 24.0, 28.0)
  heap = rubble.Rubble.new(cell => {
    squared = 1.0 - grid.offset(cell, vec2(0, 0)).length_squared() / (radius * radius)
    (max(squared, 0.0).sqrt() * 143_000.0 / (radius * radius)).to_int_clamped(0, 300_000)
  })

  expect heap.escaped < 10_000
  expect Moon.of(heap, 0.0, 1).field.nodes.all(pull => pull.length() < 20.0 and pull.z <= 0.0)
}
