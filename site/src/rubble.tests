const grain = Grain { at: Vec3.zero(), velocity: Vec3.zero() }

fn one_pile(count: Size) -> Rubble {
  Rubble.new(cell => if cell == 0 { count } else { 0 })
}

test "a grain is counted as it's launched, lost, recalled and landed" {
  var rubble = one_pile(5)
  rubble.launch(0, grain)
  expect rubble.census() == Census { on_moon: 4, in_flight: 1, escaped: 299_995 }
  rubble.lose(0)
  expect rubble.census() == Census { on_moon: 4, in_flight: 0, escaped: 299_996 }
  rubble.recall(grain)
  rubble.land(0, 9)
  expect (rubble.piles[0], rubble.piles[9]) == (4, 1)
}

test "an empty cell has nothing to launch" {
  var rubble = one_pile(5)
  rubble.launch(1, grain)
  expect rubble.flying.is_empty()
}

test "a heap can't be made of more grains than there are" {
  var rubble = Rubble.new(_ => 1000)
  rubble.recall(grain)
  expect rubble.census() == Census { on_moon: 300_000, in_flight: 0, escaped: 0 }
}
