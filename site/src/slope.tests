const nothing = Vector { x: 0, y: 0, z: 0 }
const still = Forces { gravity: Vector { x: 0, y: 0, z: -100 }, spin: nothing }

test "a step's steepness is the square of its sine" {
  expect steepness(still, Vector { x: 6, y: 0, z: 0 }) == 0
  expect steepness(still, Vector { x: 6, y: 0, z: 3 }) == 0
  expect steepness(still, Vector { x: 0, y: 4, z: -3 }) == 360
  expect steepness(still, Vector { x: 6, y: 0, z: -6 }) == 500
  expect steepness(still, Vector { x: 0, y: 0, z: -6 }) == sheer
}

test "spin tilts level ground" {
  spinning = Forces { ..still, spin: Vector { x: 100, y: 0, z: 0 } }
  expect steepness(spinning, Vector { x: 6, y: 0, z: 0 }) == 500
  expect steepness(spinning, Vector { x: -6, y: 0, z: -6 }) == 0
}

test "nothing is downhill where spin cancels gravity" {
  weightless = Forces { gravity: Vector { x: -9, y: 0, z: 0 }, spin: Vector { x: 9, y: 0, z: 0 } }
  expect steepness(weightless, Vector { x: 6, y: 0, z: -50 }) == 0
}

test "a cliff is level if gravity holds it in, and sheer if spin pulls it out" {
  cliff = Vector { x: 6, y: 0, z: -120 }
  held = Forces { gravity: Vector { x: -100, y: 0, z: 0 }, spin: nothing }
  expect slope_of(held, cliff) == 0
  expect slope_of(Forces { ..held, spin: Vector { x: 150, y: 0, z: 0 } }, cliff) == sheer
}

fn whole(parts: (i8, i8, i8)) -> Vector { Vector { x: parts.0, y: parts.1, z: parts.2 } }

test "steepness agrees with trigonometry" (gravity: (i8, i8, i8), spin: (i8, i8, i8), rise: i8) {
  x = F64(gravity.0) + F64(spin.0)
  y = F64(gravity.1) + F64(spin.1)
  z = F64(gravity.2) + F64(spin.2)
  climb = F64(rise).atan2(6.0)
  sine = max(x * climb.cos() + z * climb.sin(), 0.0) / max(x.hypot(y).hypot(z), 1.0)

  found = steepness(Forces { gravity: whole(gravity), spin: whole(spin) }, whole((6, 0, rise)))
  expect -0.001 < sine * sine * 1000.0 - F64(found) < 1.001
}
