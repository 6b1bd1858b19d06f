import ./geometry { Vec3 }

const grain = Grain { at: Vec3.zero(), velocity: Vec3.zero() }

fn one_pile(count: Size) -> Rubble {
  Rubble.new(cell => if cell == 0 { count } else { 0 })
}

test "a grain is counted as it's launched, lost, recalled and landed" {
  var rubble = one_pile(5)
  rubble.launch(0, grain)
  expect rubble.census() == Census { on_moon: 4, in_flight: 1, escaped: 299_995 }
  rubble.lose(0)
  expect rubble.census() == Census { on_moon: 4, in_flight: 0, escaped: 299_996 }
  rubble.recall(grain)
  rubble.land(0, 9)
  expect (rubble.piles[0], rubble.piles[9]) == (4, 1)
}

test "an empty cell has nothing to launch" {
  var rubble = one_pile(5)
  rubble.launch(1, grain)
  expect rubble.flying.is_empty()
}

test "a heap can't be made of more grains than there are" {
  var rubble = Rubble.new(_ => 1000)
  rubble.recall(grain)
  expect rubble.census() == Census { on_moon: 300_000, in_flight: 0, escaped: 0 }
}

fn pulled_east(spin: Int) -> Forces {
  Forces {
    gravity: slope.Vector { x: 0, y: 0, z: -100 },
    spin: slope.Vector { x: spin, y: 0, z: 0 },
  }
}

test "a grain holds on a slope that equals its grip, and slides on one that exceeds it" {
  // The top grain of seven has six to fall in one cell, which is 45 degrees.
  var rubble = one_pile(7)
  expect rubble.slide(0, pulled_east(0), 500) is none
  expect rubble.slide(0, pulled_east(0), 499) is not none
  expect rubble.piles[0] == 6
}

test "spin slides a grain across flat ground" {
  var rubble = one_pile(1)
  expect rubble.slide(0, pulled_east(0), 0) is none
  expect rubble.slide(0, pulled_east(-80), 300) == some(:west)
  expect rubble.piles[grid.cell_at(-1, 0)] == 1
}

test "a grain needs a longer drop to slide to a corner than to a side" {
  heading = each(Heading.all)
  pit = grid.neighbor(0, heading)

  // Six grains down is 45 degrees to a side, and 35.3 to a corner.
  var rubble = Rubble.new(cell => if cell == pit { 1 } else { 8 })
  limit = if heading is :north | :east | :south | :west { 500 } else { 333 }
  expect rubble.slide(0, pulled_east(0), limit) is none
  expect rubble.slide(0, pulled_east(0), limit - 1) == some(heading)
}
