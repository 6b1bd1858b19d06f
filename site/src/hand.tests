import ./geometry { vec2 }
import ./grid
import ./helpers { grains_in, in_pieces, moved, run, turned_peanut }
import ./impact

fn hold(edit body: Moon, at: Vec2, tool: Tool, seconds: Int) -> Hand {
  var held = Hand.press(body, at, tool)
  keep_holding(edit held, edit body, seconds)
  held
}

fn keep_holding(edit held: Hand, edit body: Moon, seconds: Int) {
  for _ in 0..seconds * 60 {
    held.step(edit body)
    body.step()
  }
}

fn pile(body: Moon, x: Int, y: Int) -> Int { body.rubble.piles[grid.cell_at(x, y)] }

test "a press on the moon uses the tool, and one beside it spins" {
  body = Moon(:ball, 0.0)
  expect Hand.press(body, vec2(20, 0), :pour).gesture == :using(:pour)
  expect Hand.press(body, vec2(40, 0), :pour).gesture == :spinning
  expect Hand.press(body, vec2(160, 0), :pour).gesture == :spinning
}

test "a scoop fills up, and carries its grains to where they're let go" {
  var body = Moon(:ball, 0.0)
  (west, east) = (pile(body, -15, 0), pile(body, 15, 0))
  var held = hold(edit body, vec2(-15, 0), :scoop, 3)
  expect body.rubble.flying.size == scoop_capacity

  held.move(edit body, vec2(15, 0))
  keep_holding(edit held, edit body, 2)
  let_go(edit body)
  run(edit body, 4)
  expect pile(body, -15, 0) < west - 20 and pile(body, 15, 0) > east + 10
  expect body.rubble.flying.size < 100
}

// The sky can't give up grains that are held, so it would never finish thinning them.
expect scoop_capacity < 30_000

test "a scoop that's dragged far away doesn't dig the moon around the grid's edge" {
  var body = Moon(:ball, 0.0)
  var held = Hand.press(body, vec2(0, 0), :scoop)
  held.move(edit body, vec2(160, 0))
  keep_holding(edit held, edit body, 1)
  expect body.rubble.flying.is_empty()
}

fn eastern_piles(body: Moon) -> List<Size> {
  List.filled_by(grid.cell_count, cell => if 5 < cell % grid.width < 80 {
    body.rubble.piles[cell]
  } else {
    0
  })
}

test "scooping one side of a resting moon starts landslides on the other" {
  var body = Moon(:potato, 0.45)
  run(edit body, 15)
  before = eastern_piles(body)
  run(edit body, 3)
  expect moved(before, eastern_piles(body)) == 0

  _ = hold(edit body, body.spin.to_sky(vec2(-25, -10)), :scoop, 8)
  expect moved(before, eastern_piles(body)) > 500
}

test "pouring brings escaped grains back as a hill" {
  var body = Moon(:ball, 0.0)
  (before, escaped) = (pile(body, 0, 10), body.rubble.escaped)
  _ = hold(edit body, vec2(0, 10), :pour, 2)
  expect body.rubble.escaped == escaped - 5400
  expect pile(body, 0, 10) > before + 10
}

test "pouring into the middle builds a moon, whatever scraps are left of the last" {
  set_time_limit(5m)
  var body = in_pieces(u16(each(0..16)), each(1.0, 3.0, 4.0))
  before = body.mass.grains
  _ = hold(edit body, vec2(0, 0), :pour, 2)
  run(edit body, 4)

  // Most of the 5,400 grains that are poured have landed.
  expect body.mass.grains > before + 2700
}

// Presses on the moon, drags to `at`, and pours there for this many steps.
fn pour_at(edit body: Moon, at: Vec2, steps: Int) {
  var held = Hand.press(body, vec2(0, 0), :pour)
  held.move(edit body, at)
  for _ in 0..steps {
    held.step(edit body)
    body.step()
  }
}

test "gravel that's poured away from the moon orbits the way that it spins, however slowly" {
  rate = each(0.0, 0.1, -0.1, 0.3)
  at = each(vec2(56, 0), vec2(0, -56), vec2(-60, 60))
  var body = Moon(:ball, rate)
  pour_at(edit body, at, 60)
  run(edit body, 5)
  expect body.rubble.flying.size == 2700

  // It has neither dropped nor flown off. The spout scatters single grains, and by now sunlight has
  // pushed them all about 6 cells.
  grains = grains_in(body.rubble.flying)
  expect (grains.sum(grain => grain.at.length()) / 2700.0 - at.length()).abs() < 8.0

  way = if rate < 0.0 { -1.0 } else { 1.0 }
  expect grains.all(grain => at.cross(grain.at.xy()).atan2(at.dot(grain.at.xy())) * way > 0.5)
}

test "poured gravel can go right round a still moon" {
  var body = Moon(:ball, 0.0)
  pour_at(edit body, vec2(0, 56), 1)
  var swept = 0.0
  while swept < tau and body.rubble.flying.size == pouring_rate {
    from = body.rubble.flying.get(0).at.xy()
    body.step()
    to = body.rubble.flying.get(0).at.xy()
    swept += from.cross(to).atan2(from.dot(to))
  }

  expect swept >= tau
}

// How many grains a step counts as escaped, beyond those that are about to pass 170 cells.
fn step_and_count_vanished(edit body: Moon) -> Int {
  leaving = body.rubble.flying.count(grain => (grain.at + grain.velocity / 60.0).length() > 169.999)
  escaped = body.rubble.escaped
  body.step()
  max(body.rubble.escaped - escaped - leaving, 0)
}

// What else puts gravel in flight, once pouring into orbit has filled the sky.
type Crowding = nothing | fast_spin | strikes | scoop | pouring_onto_the_moon

test "no grain vanishes because of gravel that's poured into orbit, whatever else is flying" {
  set_time_limit(5m)
  crowding = each(Crowding.all)
  var body = Moon(:peanut, 0.2), held = Hand.press(body, vec2(0, 0), :pour)
  held.move(edit body, vec2(0, 60))
  for step in 0..16 * 60 {
    // None of these would crowd the sky by itself.
    if step == 12 * 60 {
      expect body.rubble.flying.size > 19_900
      match crowding {
        :nothing => {}
        :fast_spin => body.spin.set_rate(0.9)
        :strikes => for k in 0..4 { _ = impact.strike(edit body, vec2(F64(k) * 8.0, 0), 8.0) }
        :scoop => held = Hand.press(body, vec2(0, 0), :scoop)
        :pouring_onto_the_moon => held.move(edit body, vec2(0, 0))
      }
    }

    held.step(edit body)
    expect step_and_count_vanished(edit body) == 0
  }
}

test "pouring into orbit waits while the sky is full, and goes on when there's room" {
  set_time_limit(5m)
  var body = Moon(:ball, 0.2), held = Hand.press(body, vec2(0, 0), :pour)
  held.move(edit body, vec2(0, 50.4))
  for step in 0..16 * 60 {
    // 20,000 grains take over 444 steps, and a few that land on the way take one more.
    expect held.waits_for_room(body) == (step >= 445)
    held.step(edit body)
    expect step_and_count_vanished(edit body) == 0
  }

  // Each grain that lands or escapes is replaced at the next step. Few do in the first lap.
  var poured = 0
  while poured < 1000 {
    poured += 20_000 - body.rubble.flying.size
    held.step(edit body)
    expect body.rubble.flying.size == 20_000
    body.step()
  }
}

test "pouring onto the moon doesn't wait for a full sky" {
  set_time_limit(5m)
  var body = Moon(:ball, 0.2)
  pour_at(edit body, vec2(0, -50.4), 8 * 60)
  expect body.rubble.flying.size == 20_000

  (middle, escaped) = (pile(body, 0, 0), body.rubble.escaped)
  held = hold(edit body, vec2(0, 0), :pour, 2)
  expect not held.waits_for_room(body)
  expect body.rubble.escaped == escaped - 5400 and pile(body, 0, 0) > middle + 10
}

test "gravel that's poured over the moon keeps pace with the ground" {
  rate = each(0.0, 0.3, -0.3)
  var body = Moon(:ball, rate)
  pour_at(edit body, vec2(0, 20), 1)
  expect body.rubble.flying.size == pouring_rate

  // The spout scatters grains by up to 1.5 cells a second.
  expect grains_in(body.rubble.flying)
    .all(grain => (grain.velocity.xy() - vec2(-20.0 * rate, 0)).length() < 1.7)
}

test "a flung scoopful flies on the way that it was going, but slowly enough to curve" {
  var body = Moon(:ball, 0.0)
  var held = hold(edit body, vec2(0, 0), :scoop, 1)
  held.move(edit body, vec2(150, 0))
  for _ in 0..10 { held.step(edit body) }
  let_go(edit body)
  expect grains_in(body.rubble.flying)
    .all(grain => not grain.is_held and 20.0 < grain.velocity.x < 24.0)
}

test "the hand finds a moon that has turned, and the gravity that has turned with it" {
  (turned, straight) = (turned_peanut(), Moon(:peanut, 0.0))
  expect is_on(turned, vec2(28, 28)) and not is_on(turned, vec2(28, -28))

  off_tip = Hand { at: vec2(40, 40), gesture: :using(:pour) }.pouring_drift(turned)
  same = Hand { at: vec2(56.569, 0), gesture: :using(:pour) }.pouring_drift(straight)
  expect (off_tip.length() - same.length()).abs() < 0.01
}

test "a scoop digs only under the pointer" {
  var body = Moon(:ball, 0.0)
  before = copy body.rubble.piles
  var held = Hand.press(body, vec2(-10, 5), :scoop)
  for _ in 0..30 { held.step(edit body) }
  expect moved(before, body.rubble.piles) == 30 * digging_rate
  for cell in body.mass.cells {
    is_near = (body.place_of(cell) - vec2(-10, 5)).length() < 10.5
    expect is_near or body.rubble.piles[cell] == before[cell]
  }
}
