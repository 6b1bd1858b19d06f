import ./helpers { run }

test "the mood follows what the grains are doing" {
  var body = Moon(:ball, 0.3)
  run(edit body, 12)
  expect mood_of(body) == :resting
  body.spin.set_rate(0.5)
  run(edit body, 1)
  expect mood_of(body) == :sliding
  body.spin.set_rate(0.75)
  run(edit body, 1)
  expect mood_of(body) == :shedding
}
