import ./helpers { in_pieces, moved, run }

test "sunlight speeds a spin in either direction, and later slows it" {
  sign = each(1.0, -1.0)
  var body = Moon(:ball, 0.2 * sign), year = Year()
  while year.season is :quickening { year.step(edit body) }
  expect (body.spin.rate * sign - 0.525).abs() < 0.001
  while year.season is :slowing { year.step(edit body) }
  expect (body.spin.rate * sign - 0.218).abs() < 0.001
}

test "the slowing season changes no pile of a still, settled ball" {
  set_time_limit(5m)
  var body = Moon(:ball, 0.0), year = Year { season: :slowing }
  run(edit body, 30)
  settled = copy body.rubble.piles
  while year.season is :slowing {
    year.step(edit body)
    body.step()
    expect moved(settled, body.rubble.piles) == 0
  }

  expect body.rubble.piles == settled
}

test "a clump of escaped gravel lands on the moon" {
  var body = Moon(:peanut, 0.2)
  before = body.mass.grains
  send_clump(edit body)
  expect body.rubble.flying.size == largest_clump
  run(edit body, 8)
  expect body.mass.grains > before + 2500
}

test "a season's rain lands on a moon of any size, however it's broken up" {
  set_time_limit(5m)
  var body = in_pieces(u16(each(10..14)), each(1.0, 4.0, 12.0)), year = Year { season: :raining }
  before = body.mass.grains
  while year.season is :raining {
    year.step(edit body)
    body.step()
  }

  // 57,000 grains are sent.
  expect body.mass.grains > before + 15_000
}

test "a dense clump spreads out as it lands, and builds no spire" {
  var body = Moon(:ball, 0.2)
  tallest = body.rubble.piles.max() else 0
  for _ in 0..4 { send_clump(edit body) }
  for _ in 0..360 {
    body.step()
    expect body.rubble.piles.all(pile => pile < tallest + 30)
  }
}

test "the rain leaves some gravel to pour" {
  var body = Moon(:potato, 0.2)
  for _ in 0..100 { send_clump(edit body) }
  expect 35_000 <= body.rubble.escaped < 35_006
}
