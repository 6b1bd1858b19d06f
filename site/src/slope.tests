import math

const nothing = Vector { x: 0, y: 0, z: 0 }
const still = Forces { gravity: Vector { x: 0, y: 0, z: -100 }, spin: nothing }

test "a step's steepness is the square of its sine" {
  expect steepness(still, Vector { x: 6, y: 0, z: 0 }) == 0
  expect steepness(still, Vector { x: 6, y: 0, z: 3 }) == 0
  expect steepness(still, Vector { x: 0, y: 4, z: -3 }) == 360
  expect steepness(still, Vector { x: 6, y: 0, z: -6 }) == 500
  expect steepness(still, Vector { x: 0, y: 0, z: -6 }) == sheer
}

test "spin tilts level ground" {
  spinning = Forces { ..still, spin: Vector { x: 100, y: 0, z: 0 } }
  expect steepness(spinning, Vector { x: 6, y: 0, z: 0 }) == 500
  expect steepness(spinning, Vector { x: -6, y: 0, z: -6 }) == 0
}

test "nothing is downhill where spin cancels gravity" {
  weightless = Forces { gravity: Vector { x: -9, y: 0, z: 0 }, spin: Vector { x: 9, y: 0, z: 0 } }
  expect steepness(weightless, Vector { x: 6, y: 0, z: -50 }) == 0
}

test "a cliff is level if gravity holds it in, and sheer if spin pulls it out" {
  cliff = Vector { x: 6, y: 0, z: -120 }
  held = Forces { gravity: Vector { x: -100, y: 0, z: 0 }, spin: nothing }
  expect slope_of(held, cliff) == 0
  expect slope_of(Forces { ..held, spin: Vector { x: 150, y: 0, z: 0 } }, cliff) == sheer
}

fn whole(parts: (i8, i8, i8)) -> Vector { Vector { x: parts.0, y: parts.1, z: parts.2 } }

test "steepness agrees with trigonometry" (gravity: (i8, i8, i8), spin: (i8, i8, i8), rise: i8) {
  x = F64(gravity.0) + F64(spin.0)
  y = F64(gravity.1) + F64(spin.1)
  z = F64(gravity.2) + F64(spin.2)
  climb = F64(rise).atan2(6.0)
  sine = max(x * climb.cos() + z * climb.sin(), 0.0) / max(x.hypot(y).hypot(z), 1.0)

  found = steepness(Forces { gravity: whole(gravity), spin: whole(spin) }, whole((6, 0, rise)))
  expect -0.001 < sine * sine * 1000.0 - F64(found) < 1.001
}

// The square of the sine of a slope, in thousandths, by the spherical law of cosines. The way has a
// bearing, clockwise from east, and climbs at an angle.
fn by_angles(x: F64, y: F64, z: F64, bearing: F64, climb: F64) -> F64 {
  if x == 0.0 and y == 0.0 and z == 0.0 { return 0.0 }
  tilt = z.atan2(x.hypot(y))
  sine = tilt.sin() * climb.sin() + tilt.cos() * climb.cos() * (bearing - y.atan2(x)).cos()
  if sine < 1e-9 { 0.0 } else { sine * sine * 1000.0 }
}

// Clockwise from east, with the columns and rows that each moves by.
const compass: List<(Heading, Int, Int)> = [
  (:east, 1, 0), (:southeast, 1, 1), (:south, 0, 1), (:southwest, -1, 1),
  (:west, -1, 0), (:northwest, -1, -1), (:north, 0, -1), (:northeast, 1, -1),
]

test "the local slope agrees with trigonometry, whichever way it runs" (
  gravity: (i8, i8, i8),
  spin: (i8, i8, i8),
  rise: i8,
  cell: Cell,
) {
  x = F64(gravity.0) + F64(spin.0)
  y = F64(gravity.1) + F64(spin.1)
  z = F64(gravity.2) + F64(spin.2)
  forces = Forces { gravity: whole(gravity), spin: whole(spin) }
  for eighths, (heading, columns, rows) in compass {
    var piles: List<Size> = List.filled(grid.cell_count, 200)
    piles[grid.cell_at(cell % 160 + columns, cell / 160 + rows)] = 199 + Int(rise)
    (bearing, run) = (F64(eighths) * math.tau / 8.0, 6.0 * F64(columns).hypot(F64(rows)))
    along = by_angles(x, y, z, bearing, F64(rise).atan2(run))
    over_edge = if along > 0.0 and rise < 0 { by_angles(x, y, z, bearing, 0.0) } else { 0.0 }

    found = slope_of(forces, step_toward(piles, cell, heading))
    expect -0.001 < max(along, over_edge) - F64(found) < 1.001
  }
}
