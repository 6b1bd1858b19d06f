test "each heap takes most of the grains, and leaves some escaped" (shape: Shape) {
  expect 200_000 < shape.heap(1).census().on_moon < 280_000
}
