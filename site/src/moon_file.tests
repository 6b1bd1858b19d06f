import ./geometry { vec2 }
import ./helpers { is_same }

fn run(edit world: World, seconds: Int) {
  for _ in 0..seconds * 60 { world.step() }
}

fn brought_back(take kept: World) -> World {
  var world = World(:ball, 9)
  world.bring_back(kept)
  world
}

// A moon in its first season, with poured and thrown gravel in flight, a flash and a quake. Its
// mass and its gravity haven't yet caught up with the strike.
fn busy_world() -> World {
  var world = World(:peanut, 3)
  world.obey(:press(vec2(0, 0), :pour))
  for _ in 0..10 { world.step() }
  world.obey(:release)
  world.obey(:press(vec2(0.2, 0), :strike))
  world.obey(:release)
  world
}

// A good file, once it has been changed.
fn altered(change: fn(edit SavedWorld)) -> List<u8> {
  var saved = busy_world().saved()
  change(edit saved)
  concat([first_line, bytes.encode(saved)])
}

test "a potato with 30,000 grains in flight comes back from its file, and goes on just the same" {
  set_time_limit(10m)
  var world = World(:potato, 1)
  world.obey(:set_spin(0.9))
  run(edit world, 10)
  expect world.moon.rubble.flying.size == 30_000

  var opened = brought_back(read(write(world)))
  expect is_same(opened, world)
  run(edit world, 10)
  run(edit opened, 10)
  expect is_same(opened, world)
}

test "a moon that's written in the instant after a strike goes on just the same" {
  var world = busy_world(), opened = brought_back(read(write(busy_world())))
  run(edit world, 1)
  run(edit opened, 1)
  expect is_same(opened, world) and not world.flashes.is_empty()
}

test "a moon keeps its place in the seasons, which wait 25 seconds" {
  set_time_limit(5m)
  var world = World(:ball, 1)
  run(edit world, 30)
  expect world.season() == some(:slowing)

  var opened = brought_back(read(write(world)))
  for _ in 0..25 * 60 - 1 {
    opened.step()
    expect opened.season() is none and opened.year == world.year
  }

  for _ in 0..2 { opened.step() }
  expect opened.season() == some(:slowing)
}

test "a file that isn't a whole moon is refused" {
  good = write(busy_world())
  expect read("") fails Refusal.not_a_moon
  expect read(concat([[0x89], "PNG\r\n"])) fails Refusal.not_a_moon
  for size in [first_line.size, good.size / 2, good.size - 1] {
    expect read(good[..size]) fails Refusal.not_whole
  }

  expect read(concat([good, "!"])) fails Refusal.not_whole
}

test "a file whose grains don't add up is refused" {
  expect read(altered((edit _) => {})) succeeds
  expect read(altered((edit saved) => saved.moon.rubble.escaped += 1)) fails Refusal.wrong_total
  expect read(altered((edit saved) => saved.moon.rubble.piles[0] -= 1)) fails Refusal.wrong_total
  expect read(
    altered((edit saved) => saved.moon.rubble.piles.fill(Int.max_value()))
  ) fails Refusal.wrong_total

  // These two come to 300,000, but only by way of a debt.
  in_debt = altered((edit saved) => {
    saved.moon.rubble.piles[0] += saved.moon.rubble.escaped + 1
    saved.moon.rubble.escaped = -1
  })

  hollow = altered((edit saved) => {
    saved.moon.rubble.escaped += saved.moon.rubble.piles[0] + 1
    saved.moon.rubble.piles[0] = -1
  })

  expect read(in_debt) fails Refusal.wrong_total
  expect read(hollow) fails Refusal.negative_pile
}
