import ./geometry { vec2 }
import ./helpers { Play, grains_in, hold_spin, moved, run }
import ./reading { Reading, day_length }

fn drag(edit world: World, path: [Vec2]) {
  world.obey(:press(path[0], :scoop))
  for place in path { world.obey(:move(place)) }
  world.obey(:release)
}

test "dragging clockwise speeds the spin, and dragging back slows it" {
  var world = World(:potato, 1)
  drag(edit world, [vec2(0, 1), vec2(-1, 0), vec2(0, -1)])
  expect (world.moon.spin.rate - 0.6).abs() < 0.001
  drag(edit world, [vec2(0, -1), vec2(-1, 0)])
  expect (world.moon.spin.rate - 0.55).abs() < 0.001
}

test "dragging straight outward, or moving without a press, leaves the spin alone" {
  var world = World(:potato, 1)
  drag(edit world, [vec2(1, 1), vec2(2, 2)])
  world.obey(:move(vec2(-1, 1)))
  expect world.moon.spin.rate == 0.5
}

test "a fresh moon stays within the circle that fits the window, however it has turned" {
  set_time_limit(5m)

  // These are the longest of each shape that New moon can make.
  (shape, seed) =
    each((Shape.potato, 187), (Shape.peanut, 875), (Shape.ball, 302), (Shape.clover, 535))
  var world = World(shape, u16(seed))
  world.obey(:set_ground(each(GroundKind.all)))
  for _ in 0..17 * 60 {
    expect world.moon.mass.reach + 1.0 < world.view_radius
    world.step()
  }
}

test "the view draws back while gravel is flying" {
  var world = World(:potato, 1)
  world.obey(:set_spin(0.7))
  run(edit world, 5)
  expect close_view + 15.0 < world.view_radius <= wide_view
}

test "ten seconds after the spin is set to 0.9, the arms reach the edge of the view" {
  set_time_limit(5m)
  var world = World(:potato, 1)
  world.obey(:set_spin(0.9))
  run(edit world, 10)
  expect grains_in(world.moon.rubble.flying).count(grain => grain.at.xy().length() > 85.0) >= 1000
}

// The grains in each ring of the sky that's 10 cells wide, from 50 cells out to 110.
fn grains_by_ring(world: World) -> List<Int> {
  distances = grains_in(world.moon.rubble.flying).map(grain => grain.at.xy().length())
  List.filled_by(6, ring => distances.count(out => 0.0 <= out - F64(50 + ring * 10) < 10.0))
}

type FastPlay = set_once | held | held_while_scooping

test "any moon's arms fade out past the edge of the view with no rim, however crowded the sky" {
  set_time_limit(5m)
  (shape, play) = (each(Shape.all), each(FastPlay.all))
  var world = World(shape, 2)
  world.obey(:set_spin(-0.9))
  if play is :held_while_scooping { world.obey(:press(vec2(0, 0), :scoop)) }
  for second in 1..=14 {
    if play is not :set_once { world.obey(:set_spin(-0.9)) }
    run(edit world, 1)
    if second < 10 { continue }

    rings = grains_by_ring(world)
    expect rings.all(grains => grains > 200)
    for ring in 1..rings.size { expect rings[ring] * 3 > rings[ring - 1] }
  }
}

// Presses Pour on the middle of a fresh ball, and drags most of the way to the window's edge.
fn pouring_into_orbit() -> World {
  var world = World(:ball, 1)
  world.obey(:set_spin(0.2))
  world.obey(:press(vec2(0, 0), :pour))
  world.obey(:move(vec2(0, 0.9)))
  world
}

test "pouring into orbit fills the sky to 20,000 grains, and no further" {
  set_time_limit(5m)
  var world = pouring_into_orbit(), most = 0
  for _ in 0..16 * 60 {
    world.step()
    most = max(most, world.moon.rubble.flying.size)
  }

  expect most == 20_000
}

test "the seasons wait while a person works, and then go on" {
  var world = World(:ball, 1)
  world.obey(:set_spin(0.2))
  run(edit world, 24)
  expect world.season() is none and (world.moon.spin.rate - 0.2).abs() < 0.005
  run(edit world, 3)
  expect world.season() == some(:quickening) and world.moon.spin.rate > 0.22
}

test "the seasons wait for 25 seconds after New moon too" {
  var world = World(:potato, 1)
  run(edit world, 3)
  world.obey(:start_over(:ball, 2))
  for _ in 0..25 * 60 - 1 {
    world.step()
    expect world.season() is none and world.flashes.is_empty()
  }

  for _ in 0..2 { world.step() }
  expect world.season() == some(:quickening)
}

test "the seasons start 2 seconds after the page opens, but never under a person's hand" {
  var world = World(:ball, 1)
  for _ in 0..2 * 60 - 1 { world.step() }
  expect world.season() is none
  for _ in 0..2 { world.step() }
  expect world.season() == some(:quickening)

  world.obey(:press(vec2(1, 1), :scoop))
  run(edit world, 26)
  expect world.season() is none
}

test "the seasons wait for a finger that stays down while another chooses New moon" {
  var world = World(:ball, 1)
  world.obey(:press(vec2(1, 1), :scoop))
  world.obey(:start_over(:ball, 2))
  run(edit world, 26)
  expect world.season() is none

  // The finger still has hold of the spin.
  rate = world.moon.spin.rate
  world.obey(:move(vec2(-1, 1)))
  expect (world.moon.spin.rate - rate - 0.05).abs() < 0.001
}

test "a moon that's left alone sheds gravel, and gets it back within the year" {
  set_time_limit(5m)
  var world = World(:potato, 1)
  before = world.moon.mass.grains
  run(edit world, 30)
  expect world.moon.mass.grains < before - 20_000
  run(edit world, 50)
  expect world.moon.mass.grains > before
}

test "a moon can be spun to nothing, and then poured or rained back" {
  set_time_limit(10m)
  var world = World(each(Shape.peanut, :potato), 1)
  while not world.moon.mass.is_spent() and world.time < 300.0 { hold_spin(edit world, 0.9, 1) }
  expect world.moon.mass.is_spent()
  var left_alone = copy world
  run(edit left_alone, 100)
  expect left_alone.moon.mass.grains > 10_000

  world.obey(:press(vec2(0, 0), :pour))
  run(edit world, 10)
  expect world.moon.mass.grains > 10_000
}

test "no play loses a grain, or makes a number that isn't one" (plays: [Play; 9]) {
  set_time_limit(5m)
  var world = World(:clover, 1)
  for play in plays {
    world.obey(play.order())
    for _ in 0..3 { world.step() }
    heap = world.moon.rubble
    expect heap.piles.sum() + heap.flying.size + heap.escaped == 300_000
    expect world.moon.spin.rate.abs() <= 0.9
    expect heap.flying.numbers.all(number => number.is_finite())
  }
}

test "meteors strike a moon that's left alone, and their flashes fade" {
  set_time_limit(5m)
  var world = World(:potato, 1)

  // They come at random, about 20 seconds apart, so a wait of a minute or more isn't rare.
  while world.flashes.is_empty() and world.time < 240.0 { world.step() }
  expect world.flashes.size == 1
  world.obey(:release)
  run(edit world, 2)
  expect world.flashes.is_empty()
}

test "a scoopful stays in flight however far it's carried, until it's let go" {
  var world = World(:ball, 1)
  world.obey(:set_spin(0.0))
  escaped = world.moon.rubble.escaped
  world.obey(:press(vec2(0, 0), :scoop))
  for _ in 0..10 { world.step() }
  world.obey(:move(vec2(4, 0)))
  run(edit world, 3)
  expect (world.moon.rubble.flying.size, world.moon.rubble.escaped) == (1300, escaped)

  world.obey(:release)
  world.step()
  expect (world.moon.rubble.flying.size, world.moon.rubble.escaped) == (0, escaped + 1300)
}

fn expect_rest(edit world: World, seconds: Int) {
  before = copy world.moon.rubble.piles
  for _ in 0..seconds * 60 {
    world.step()
    expect world.moon.rubble.piles == before
  }
}

fn pale_piles(world: World) -> Int {
  world.moon.mass.cells.count(cell => world.moon.ground.patches[cell].freshness > 0.5)
}

test "a resting clover holds on boulders, slides pale on sand, and then holds on gravel" {
  set_time_limit(5m)
  var world = World(:clover, 1)
  hold_spin(edit world, 0.0, 35 * 60)
  var on_boulders = copy world
  on_boulders.obey(:set_ground(:boulders))
  expect_rest(edit on_boulders, 20)

  resting = copy world
  world.obey(:set_ground(:sand))
  hold_spin(edit world, 0.0, 5 * 60)
  expect pale_piles(resting) == 0 and pale_piles(world) > 500
  hold_spin(edit world, 0.0, 15 * 60)
  expect moved(resting.moon.rubble.piles, world.moon.rubble.piles) > 12_000
  hold_spin(edit world, 0.0, 40 * 60)
  expect_rest(edit world, 1)

  world.obey(:set_ground(:gravel))
  expect_rest(edit world, 20)
}

test "the ground starts as gravel, goes round in the table's order, and stays for a new moon" {
  var world = World(:potato, 1)
  expect world.moon.ground.kind == :gravel
  for expected in [GroundKind.boulders, :sand, :gravel] {
    world.obey(:next_ground)
    expect world.moon.ground.kind == expected
    world.obey(:start_over(:peanut, 2))
    expect world.moon.ground.kind == expected
  }
}

test "only a real change of ground puts the seasons off, and they never change it" {
  set_time_limit(5m)
  var world = World(:potato, 1)
  run(edit world, 3)
  world.obey(:set_ground(:gravel))
  expect world.season() == some(:quickening)

  world.obey(:set_ground(:boulders))
  for _ in 0..25 * 60 - 1 {
    world.step()
    expect world.season() is none
  }

  for _ in 0..2 { world.step() }
  expect world.season() == some(:quickening)
  run(edit world, 120)
  expect world.moon.ground.kind == :boulders
}

// Presses Pour on the farthest pile, and moves straight outward at `speed` cells a second.
fn pour_tip_outward(edit world: World, speed: F64, seconds: Int) {
  places = world.moon.mass.cells.map(cell => world.moon.spin.to_sky(world.moon.place_of(cell)))
  tip = places.max_by(at => at.length()) else panic("there's a moon")
  world.obey(:press(tip / world.view_radius, :pour))
  for step in 0..seconds * 60 {
    to = tip + tip.normalize_or_zero() * (speed * F64(step) / 60.0)
    world.obey(:move(to / world.view_radius))
    hold_spin(edit world, 0.0, 1)
  }

  world.obey(:release)
}

fn is_at_rest(world: World) -> Bool {
  Reading.of(world).mood is :resting and world.moon.rubble.flying.size < 100
}

fn expect_to_rest_and_stay_still(edit world: World) {
  for _ in 0..5 * 60 {
    if is_at_rest(world) { break }
    hold_spin(edit world, 0.0, 60)
  }

  expect is_at_rest(world)
  run(edit world, 24)
  expect day_length(world.moon.spin.rate) == "endless"
}

test "a still peanut of boulders whose tip is poured outward comes to rest, and stays still" {
  set_time_limit(20m)
  var world = World(:peanut, u16(each(1, 2, 3)))
  world.obey(:set_ground(:boulders))
  hold_spin(edit world, 0.0, 12 * 60)
  pour_tip_outward(edit world, 0.8, 25)
  expect world.moon.mass.reach > 61.0
  expect_to_rest_and_stay_still(edit world)
}

test "a worn peanut of gravel whose tip is poured outward comes to rest, and stays still" {
  set_time_limit(20m)
  var world = World(:peanut, 1)
  world.obey(:set_spin(0.9))
  run(edit world, 20)
  hold_spin(edit world, 0.0, 20 * 60)
  pour_tip_outward(edit world, 0.4, 60)
  expect world.moon.mass.reach > 61.0
  expect_to_rest_and_stay_still(edit world)
}
