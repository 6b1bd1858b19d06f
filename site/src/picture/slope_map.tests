// Which way the arrow points on level ground, 20 cells east of the pole.
fn eastward(rate: F64) -> F32 {
  Sounding.of(Moon(:potato, rate), grid.cell_at(20, 0)).arrow(shading.vec3(0, 0, 1)).across.x
}

test "arrows point inward on a still moon, and outward on a fast one" {
  expect eastward(0.0) < -1 and eastward(0.9) > 1
}
