import bytes { Bytes }
import codec
import sha256
import ./dice { Dice }
import ./geometry { Vec2, vec2, vec3 }
import ./gravity { Field }
import ./ground { GroundKind, Patch }
import ./hand { Tool }
import ./helpers { Play, altered, hold_spin, is_same, run }
import ./impact { Flash }
import ./mass { Mass }
import ./moon { Moon }
import ./rubble { Rubble, SavedRubble }
import ./seasons { Year }
import ./shapes { Shape }
import ./spin { Spin }
import ./swarm { Grain }

fn brought_back(take kept: World) -> World {
  var world = World(:ball, 9)
  world.bring_back(kept)
  world
}

// A moon in its first season, with poured and thrown gravel in flight, a flash and a quake. Its
// mass and its gravity haven't yet caught up with the strike.
fn busy_world() -> World {
  var world = World(:peanut, 3)
  world.obey(:press(vec2(0, 0), :pour))
  for _ in 0..10 { world.step() }
  world.obey(:release)
  world.obey(:press(vec2(0.2, 0), :strike))
  world.obey(:release)
  world
}

test "a potato with 30,000 grains in flight comes back from its file, and goes on just the same" {
  set_time_limit(10m)
  var world = World(:potato, 1)
  world.obey(:set_spin(0.9))
  run(edit world, 10)
  expect world.moon.rubble.flying.size == 30_000

  var opened = brought_back(read(write(world)))
  expect is_same(opened, world)
  run(edit world, 10)
  run(edit opened, 10)
  expect is_same(opened, world)
}

test "a moon that's written in the instant after a strike goes on just the same" {
  var world = busy_world(), opened = brought_back(read(write(busy_world())))
  run(edit world, 1)
  run(edit opened, 1)
  expect is_same(opened, world) and not world.flashes.is_empty()
}

test "a moon comes back on its own ground, whichever was chosen, and goes on just the same" {
  set_time_limit(5m)
  var kept = busy_world(), present = World(:ball, 9)
  kind = each(GroundKind.all)
  kept.obey(:set_ground(kind))
  present.obey(:set_ground(each(GroundKind.all)))
  present.bring_back(read(write(kept)))
  run(edit kept, 1)
  run(edit present, 1)
  expect is_same(present, kept) and present.moon.ground.kind == kind
}

test "a moon keeps its place in the seasons, which wait 25 seconds" {
  set_time_limit(5m)
  var world = World(:ball, 1)
  run(edit world, 30)
  expect world.season() == some(:slowing)

  var opened = brought_back(read(write(world)))
  for _ in 0..25 * 60 - 1 {
    opened.step()
    expect opened.season() is none and opened.year == world.year
  }

  for _ in 0..2 { opened.step() }
  expect opened.season() == some(:slowing)
}

test "a file that isn't a whole moon is refused" {
  good = write(busy_world())
  expect read("") fails Refusal.not_a_moon
  expect read(concat([[0x89], "PNG\r\n"])) fails Refusal.not_a_moon
  for size in [first_line.size, good.size / 2, good.size - 1] {
    expect read(good[..size]) fails Refusal.not_whole
  }

  expect read(concat([good, "!"])) fails Refusal.not_whole
}

test "a file whose grains don't add up is refused" {
  good = write(busy_world())
  expect read(altered(good, (edit _) => {})) succeeds
  expect read(
    altered(good, (edit saved) => saved.moon.rubble.escaped += 1)
  ) fails Refusal.wrong_total
  expect read(
    altered(good, (edit saved) => saved.moon.rubble.piles[0] -= 1)
  ) fails Refusal.wrong_total
  expect read(
    altered(good, (edit saved) => saved.moon.rubble.piles.fill(Int.max_value()))
  ) fails Refusal.wrong_total

  // These two come to 300,000, but only by way of a debt.
  in_debt = altered(good, (edit saved) => {
    saved.moon.rubble.piles[0] += saved.moon.rubble.escaped + 1
    saved.moon.rubble.escaped = -1
  })

  hollow = altered(good, (edit saved) => {
    saved.moon.rubble.escaped += saved.moon.rubble.piles[0] + 1
    saved.moon.rubble.piles[0] = -1
  })

  expect read(in_debt) fails Refusal.wrong_total
  expect read(hollow) fails Refusal.negative_pile
}

fn with_grain(good: [u8], change: fn(edit Grain)) -> List<u8> {
  altered(good, (edit saved) => {
    var grain = saved.moon.rubble.flying.get(7)
    change(edit grain)
    saved.moon.rubble.flying.set(7, grain)
  })
}

test "a file with a number that the page can't run with is refused, and the reason says where" {
  good = write(busy_world())
  bad = each(F64.nan(), F64.infinity(), -1e30, 1e30)
  for (contents, reason) in [
    (altered(good, (edit saved) => saved.moon.spin = Spin(bad)), Refusal.bad_spin),
    (with_grain(good, (edit grain) => grain.at.x = bad), Refusal.bad_flight),
    (with_grain(good, (edit grain) => grain.velocity.z = bad), Refusal.bad_flight),
    (altered(good, (edit saved) => saved.moon.ground.cover(5, bad)), Refusal.bad_ground),
    (
      altered(good, (edit saved) => saved.moon.ground.start_quake(vec2(bad, 0), 1.0)),
      Refusal.bad_ground,
    ),
    (altered(good, (edit saved) => saved.moon.lately_shed = bad), Refusal.bad_ground),
    (altered(good, (edit saved) => saved.moon.mass.center.y = bad), Refusal.bad_gravity),
    (altered(good, (edit saved) => saved.moon.mass.reach = bad), Refusal.bad_gravity),
    (altered(good, (edit saved) => saved.moon.mass.inertia = bad), Refusal.bad_gravity),
    (altered(good, (edit saved) => saved.flashes[0].age = bad), Refusal.bad_scene),
    (altered(good, (edit saved) => saved.view_radius = bad), Refusal.bad_scene),
    (altered(good, (edit saved) => saved.time = bad), Refusal.bad_scene),
  ] {
    expect refusal_of(contents) == reason
  }
}

test "a file is refused for a spin of 5, a grain in no hand, too many strikes or too many bytes" {
  good = write(busy_world())
  expect read(altered(good, (edit saved) => saved.moon.spin = Spin(5.0))) fails Refusal.bad_spin
  expect read(altered(good, (edit saved) => saved.moon.spin = Spin(-0.9))) succeeds
  expect read(with_grain(good, (edit grain) => grain.is_held = true)) fails Refusal.bad_flight
  expect read(
    altered(good, (edit saved) => saved.flashes.grow_by(300, saved.flashes[0]))
  ) fails Refusal.bad_scene
  shaken = altered(good, (edit saved) => {
    for _ in 0..500 { saved.moon.ground.start_quake(vec2(0, 0), 1.0) }
  })

  expect read(shaken) fails Refusal.bad_ground
  expect read(concat([first_line, List.filled(most_bytes, u8(0))])) fails Refusal.too_large
}

test "a moon is within the limits after any play, once it's let go" (plays: [Play; 7]) {
  set_time_limit(10m)
  var world = World(:clover, 1)
  for play in plays {
    world.obey(play.order())
    for _ in 0..3 { world.step() }
  }

  world.obey(:release)
  expect is_same(read(write(world)), world)
}

test "a moon is within the limits as it's spun to nothing, and then as a year rains it back" {
  set_time_limit(10m)
  var world = World(:peanut, 1)
  world.obey(:set_ground(each(GroundKind.all)))
  while not world.moon.mass.is_spent() {
    hold_spin(edit world, 0.9, 127)
    expect read(write(world)) succeeds
  }

  for _ in 0..25 {
    run(edit world, 4)
    expect read(write(world)) succeeds
  }

  expect world.moon.mass.grains > 10_000
}

type Extreme = tower | flat_and_shaken | all_landing | all_poured_far_and_fast

fn extreme_moon(kind: Extreme) -> Moon {
  heap = Rubble.new(cell => match kind {
    :tower => if cell == 0 { 300_000 } else { 0 }
    :flat_and_shaken => 11
    :all_landing | :all_poured_far_and_fast => 0
  })

  var body = Moon.of(heap, 0.9, 1)
  match kind {
    :tower => {}
    :flat_and_shaken => for _ in 0..500 { body.shake(vec2(0, 0), 1.0) }
    :all_landing => for _ in 0..300_000 { body.recall(vec3(0, 0, 0), vec3(0, 0, 0)) }
    :all_poured_far_and_fast => for k in 0..300_000 {
      body.recall(vec3(F64(k), 0, 0), vec3(F64(k % 2) * 1e9, 0, 0), is_poured: true)
    }
  }

  body
}

test "a file at the very limits opens, and takes every tool" {
  set_time_limit(5m)
  good = write(busy_world())
  contents = altered(good, (edit saved) => saved.moon = extreme_moon(each(Extreme.all)).saved())
  expect contents.size < 12_000_000
  var world = brought_back(read(contents))
  for tool in Tool.all {
    world.obey(:press(vec2(0, 0), tool))
    for _ in 0..2 { world.step() }
    world.obey(:release)
  }

  heap = world.moon.rubble
  expect heap.piles.sum() + heap.flying.size + heap.escaped == 300_000
  expect world.moon.spin.is_sound() and heap.flying.is_sound() and world.moon.field.is_sound()
}

test "a damaged file is refused or runs, and never panics" (damage: [(u32, u8); 3]) {
  set_time_limit(5m)
  var contents = write(busy_world())
  for (at, byte) in damage { contents[Int(at *% 2_654_435_761) % contents.size] = byte }
  var world = brought_back(read(contents) catch _ { return })
  for _ in 0..3 { world.step() }
  heap = world.moon.rubble
  expect heap.piles.sum() + heap.flying.size + heap.escaped == 300_000
}

// New moon, each tool, and then the first seconds of the seasons.
fn played(shape: Shape) -> World {
  var world = World(:potato, 1)
  world.obey(:start_over(shape, 5))
  for tool in Tool.all {
    world.obey(:press(vec2(0.1, 0), tool))
    run(edit world, 1)
    world.obey(:release)
  }

  run(edit world, 30)
  world
}

// These are of the files that the page wrote before there was a choice of ground.
table earlier_digest(shape: Shape) -> Str {
  :potato => "4961689308935350"
  :peanut => "9b97befc2f7ff37b"
  :ball   => "29ac891d1b1cb496"
  :clover => "c4c0b356ca82a739"
}

// The layout of those files.
data EarlierQuake { center: Vec2, strength: F64, radius: F64 }
data EarlierGround { patches: List<Patch>, quakes: List<EarlierQuake> }
EarlierGround is Bytes { removed = ["kind"] }

data EarlierMoon {
  rubble: SavedRubble,
  mass: Mass,
  field: Field,
  ground: EarlierGround,
  lately_slid: F64,
  lately_shed: F64,
  spin: Spin,
  dice: Dice,
}

data EarlierWorld {
  moon: EarlierMoon,
  flashes: List<Flash>,
  view_radius: F64,
  time: F64,
  year: Year,
}

EarlierWorld is Bytes

fn earlier_file(world: World) -> List<u8> {
  earlier = bytes.try_decode<EarlierWorld>(bytes.encode(world.saved())) else panic("it's a moon")
  concat([first_line, bytes.encode(earlier)])
}

test "play on gravel gives the very moon that it always has, and an earlier file opens as that" {
  set_time_limit(5m)
  shape = each(Shape.all)
  world = played(shape)
  contents = earlier_file(world)
  expect digest(contents) == earlier_digest(shape)

  opened = read(contents)
  expect is_same(opened, world) and opened.moon.ground.kind == :gravel
}

fn digest(contents: [u8]) -> Text { codec.hex(sha256.sha256(contents)[..8]) }
