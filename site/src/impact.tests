import ./geometry { vec2 }
import ./helpers { run }

test "a strike throws up gravel, and leaves a fresh crater" {
  var body = Moon(:ball, 0.0)
  cell = body.pile_at(vec2(8, -5)) else panic("the ball is there")
  before = body.rubble.piles[cell]
  expect strike(edit body, vec2(8, -5), 7.0) is not none
  expect body.rubble.flying.size > 2000
  run(edit body, 4)
  expect body.rubble.piles[cell] < before - 5
  expect body.ground.patches[cell].freshness > 0.5
}

test "a strike that misses changes nothing" {
  var body = Moon(:ball, 0.0)
  expect strike(edit body, vec2(50, 0), 7.0) is none
  expect body.rubble.flying.is_empty()
}
