import ./geometry { vec2 }
import ./ground { GroundKind }
import ./helpers { grains_in, has_same_grains, is_same, run }
import ./shapes { Shape }

fn after(ms: Int) -> MonotonicTime { MonotonicTime.distant_past() + Duration.from_ms(ms) }

// These tests never pause, so the clock keeps the moon's time.
fn ask(edit history: History, take request: Request) {
  history.obey(request, after((history.world.time * 1000.0).round().to_int_clamped()))
}

fn fresh(shape: Shape, rate: F64) -> History {
  var world = World(shape, 1)
  world.obey(:set_spin(rate))
  History(world)
}

fn strike_middle(edit history: History) {
  ask(edit history, :order(:press(vec2(0, 0), :strike)))
  ask(edit history, :order(:release))
}

test "Undo takes a strike off a ball that was at rest, and starts no landslide" {
  set_time_limit(5m)
  var history = fresh(:ball, 0.0)
  run(edit history, 15.0)
  before = copy history.world
  strike_middle(edit history)
  run(edit history, 5.0)
  expect history.world.moon.rubble.piles != before.moon.rubble.piles

  ask(edit history, :undo)
  expect is_same(history.world, before)
  for _ in 0..20 * 60 {
    history.step()
    expect has_same_grains(history.world.moon.rubble, before.moon.rubble)
    expect history.world.season() is none
  }
}

test "Undo goes back over a new moon, a scoop and a run of arrow keys, one at a time" {
  set_time_limit(5m)
  var history = History(World(:ball, 1))
  ask(edit history, :order(:set_spin(0.2)))
  run(edit history, 2.0)
  slow = copy history.world
  for _ in 0..5 {
    ask(edit history, :order(:nudge_spin(0.02)))
    run(edit history, 0.2)
  }

  run(edit history, 2.0)
  whole = copy history.world
  ask(edit history, :order(:press(vec2(0, 0), :scoop)))
  run(edit history, 0.5)
  ask(edit history, :order(:move(vec2(0.3, 0))))
  ask(edit history, :order(:release))
  run(edit history, 0.5)
  scooped = copy history.world
  ask(edit history, :order(:start_over(:clover, 7)))

  for expected in [scooped, whole, slow] {
    ask(edit history, :undo)
    expect is_same(history.world, expected)
  }

  expect (whole.moon.spin.rate - 0.3).abs() < 0.005 and (slow.moon.spin.rate - 0.2).abs() < 0.005
}

test "Undo remembers the last ten of twelve strikes, and then does nothing" {
  set_time_limit(5m)
  var history = History(World(:ball, 1)), before_each = List<World>()
  expect not history.can_undo()
  for _ in 0..12 {
    before_each.push(history.world)
    strike_middle(edit history)
    run(edit history, 1.0)
  }

  for strike in reverse 2..12 {
    expect history.can_undo()
    ask(edit history, :undo)
    expect is_same(history.world, before_each[strike])
  }

  expect not history.can_undo()
  history.step()
  last = copy history.world
  ask(edit history, :undo)
  expect is_same(history.world, last)
}

test "whatever is done during a press is undone with it, and Undo ends the press" {
  var history = fresh(:ball, 0.2)
  before = copy history.world
  ask(edit history, :order(:press(vec2(0, 0), :scoop)))
  for order in [Order.nudge_spin(0.02), :start_over(:clover, 3), :set_spin(0.5)] {
    run(edit history, 1.1)
    ask(edit history, :order(order))
  }

  expect grains_in(history.world.moon.rubble.flying).any(grain => grain.is_held)
  ask(edit history, :undo)
  expect is_same(history.world, before) and history.world.hand is none and not history.can_undo()
}

test "one Undo takes back three minutes of seasons, which take over again 25 seconds later" {
  set_time_limit(10m)
  var history = fresh(:peanut, 0.2)
  var untouched = copy history.world
  loop {
    var next = copy untouched
    next.step()
    if next.season() is not none { break }
    untouched = next
  }

  expect (untouched.time - 25.0).abs() < 0.02
  run(edit history, 180.0)
  ask(edit history, :undo)
  expect is_same(history.world, untouched) and not history.can_undo()

  run(edit history, 24.9)
  expect history.world.season() is none and not history.can_undo()
  run(edit history, 0.2)
  expect history.world.season() == some(:quickening) and history.can_undo()
}

test "Undo takes back a change to sand with all its slides, and the moon rests as it did" {
  set_time_limit(5m)
  var history = fresh(:clover, 0.0)
  ask(edit history, :order(:set_ground(:boulders)))
  run(edit history, 15.0)
  before = copy history.world
  ask(edit history, :order(:next_ground))
  run(edit history, 2.0)
  expect history.world.moon.rubble.piles != before.moon.rubble.piles

  ask(edit history, :undo)
  expect is_same(history.world, before) and history.world.moon.ground.kind == :boulders
  run(edit history, 5.0)
  expect has_same_grains(history.world.moon.rubble, before.moon.rubble)
}

type Play = press | release | spin | ground(GroundKind) | next_ground | new_moon | open | undo
type Gap = short | one_second | long

table milliseconds(gap: Gap) -> Int {
  :short      => 300
  :one_second => 1000
  :long       => 1001
}

// The model lists every play that's still to be undone, and looks back through them for a run.
data Done { play: Play, at: Int, was_pressed: Bool }

test "Undo agrees with a plain list, whatever is done and however quickly" (
  plays: [(Play, Gap); 16],
) {
  set_time_limit(5m)
  var history = fresh(:ball, 0.2)
  var other = World(:peanut, 2)
  other.obey(:set_ground(:boulders))
  var befores = List<World>(), latest: Done? = none, is_pressed = false, now = 0
  for (play, gap) in plays {
    now += milliseconds(gap)
    if (play is :press and is_pressed) or (play is :release and not is_pressed) { continue }
    before = copy history.world
    request: Request = match play {
      :press => :order(:press(vec2(0, 0), :scoop))
      :release => :order(:release)
      :spin => :order(:nudge_spin(0.02))
      :ground(kind) => :order(:set_ground(kind))
      :next_ground => :order(:next_ground)
      :new_moon => :order(:start_over(:clover, 1))
      :open => :open(other)
      :undo => :undo
    }

    history.obey(request, after(now))
    if play == Play.ground(before.moon.ground.kind) {
      expect is_same(history.world, before) and history.earlier.size == befores.size
      continue
    }

    if play is :undo {
      if befores.pop() is some(expected) { expect is_same(history.world, expected) }
    } else {
      is_in_run = play is :spin
        and latest is some(last)
        and last.play is :spin
        and not last.was_pressed
        and now - last.at <= 1000
      if not is_pressed and not is_in_run { befores.push(before) }
      if befores.size > 10 { befores.remove(0) }
    }

    if play is :open { expect is_same(history.world, other) }
    latest = Done { play, at: now, was_pressed: is_pressed }
    is_pressed =
      play is :press or (is_pressed and play is :spin | :ground(_) | :next_ground | :new_moon)
    expect (history.world.hand is not none) == is_pressed
    expect history.earlier.size == befores.size
    history.step()
  }
}
