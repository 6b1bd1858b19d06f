import ./shapes { Shape }

// Newton's law, a grain at a time, for the grains and their mirror images.
fn exact_pull(piles: [Size], heap: Mass, place: Vec3) -> Vec3 {
  var sum = vec3(0, 0, 0)
  for cell in heap.cells {
    foot = grid.offset(cell, heap.center)
    for level in -piles[cell]..piles[cell] {
      toward = vec3(foot.x, foot.y, (F64(level) + 0.5) / 6.0) - place
      sum += toward / toward.length().powi(3)
    }
  }

  sum * grain_pull / 2.0
}

test "the coarse field is close to the sum over every grain" {
  piles = Shape.peanut.heap(1).piles
  heap = Mass.of(piles, vec2(0, 0))
  field = Field(piles, heap)
  for place in [
    vec3(53, 3, 0), vec3(9, -22, 5), vec3(-14, 2, 26), vec3(25, 5, -22), vec3(0, 150, 9),
  ] {
    exact = exact_pull(piles, heap, place)
    expect (field.at(place) - exact).length() < 0.05 * exact.length()
  }
}

test "a ball pulls as hard as its limit of spin implies" {
  piles: List<Size> = List.filled_by(grid.cell_count, cell => {
    out = grid.offset(cell, vec2(0, 0)).length_squared()
    (max(625.0 - out, 0.0).sqrt() * 6.0).round().to_int_clamped(0, 150)
  })

  field = Field(piles, Mass.of(piles, vec2(0, 0)))
  at_twice_the_radius = ball_limit * ball_limit * 25.0 / 4.0
  expect (field.at(vec3(50, 0, 0)).x / -at_twice_the_radius - 1.0).abs() < 0.02
}

test "the field follows the heap as it changes" {
  (ball, peanut) = (Shape.ball.heap(1).piles, Shape.peanut.heap(1).piles)
  heap = Mass.of(peanut, vec2(0, 0))
  var field = Field(ball, Mass.of(ball, vec2(0, 0)))
  expect field.nodes != Field(peanut, heap).nodes
  for _ in 0..across { field.refresh_row(peanut, heap) }
  expect field.nodes == Field(peanut, heap).nodes
}
