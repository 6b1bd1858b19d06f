// What a person does to the moon with the pointer. Places here are in the sky.
import math { tau }
import ./geometry { Vec2, Vec3, direction, vec3 }
import ./mass
import ./moon { Moon, step_seconds }

pub type Tool = scoop | pour | strike

// A press on the moon uses the tool, and a press beside it takes hold of the spin.
pub type Gesture = spinning | using(Tool)

// A hand circles far faster than a moon can turn, so a full circle adds only 0.2 radians a second.
const gearing = 0.032

pub const brush_radius = 8.0
const spout_radius = 3.0
const scoop_capacity = 14_000
const fastest_fling = 24.0

// These are in grains for each step.
const digging_rate = 130
const pouring_rate = 45

// Pouring into orbit waits while this many grains of any kind are in flight. That's what bounds the
// poured ones, since the sky's other limit, `most_unpoured` in moon.stet, leaves them out.
const pouring_waits_at = 20_000

// A pointer that's pressed. `scooped` is how many grains it holds.
pub type Hand {
  pub readonly at: Vec2,
  pub readonly gesture: Gesture,
  scooped: Int = 0,
  held_for: F64 = 0.0,
}

pub fn Hand.press(body: Moon, at: Vec2, tool: Tool) -> Hand {
  Hand { at, gesture: if is_on(body, at) { :using(tool) } else { :spinning } }
}

// The same gesture, with nothing in the scoop.
pub fn Hand.afresh_at(self, at: Vec2) -> Hand { Hand { at, gesture: @gesture } }

// A near miss counts, and so does the very middle, where a moon that's gone can be poured afresh.
pub fn is_on(body: Moon, at: Vec2) -> Bool {
  place = body.spin.to_moon(at)
  at.length() < brush_radius
    or body.mass.cells.any(cell => (body.place_of(cell) - place).length_squared() < 9.0)
}

pub fn Hand.move(edit self, edit body: Moon, to: Vec2) {
  if @gesture is :spinning {
    swept = @at.cross(to).atan2(@at.dot(to))
    body.spin.set_rate(body.spin.rate + swept * gearing)
  }

  @at = to
}

pub fn Hand.step(edit self, edit body: Moon) {
  @held_for += step_seconds
  match @gesture {
    :using(:scoop) => {
      @dig(edit body)
      @carry(edit body)
    }
    :using(:pour) => @pour(edit body)
    :using(:strike) | :spinning => {}
  }
}

// Any flick of the wrist is far over escape speed, so a fling is softened until it can make an
// orbit.
pub fn let_go(edit body: Moon) {
  body.steer((edit grain) => {
    if not grain.is_held { return }
    grain.is_held = false
    grain.velocity /= 1.0 + grain.velocity.length() / fastest_fling
  })
}

fn Hand.dig(edit self, edit body: Moon) {
  for _ in 0..min(digging_rate, scoop_capacity - @scooped) {
    // Most picks fall near the middle, which makes a bowl.
    aside = body.dice.in_disc() * 0.75 + body.dice.in_disc() * 0.45
    cell = body.pile_at(@at + aside * brush_radius) else continue
    body.throw(cell, vec3(0, 0, 5), is_held: true)
    @scooped += 1

    // So small a world feels the digging all over.
    if @scooped % (scoop_capacity / 4) == 0 { body.shake(@at, 1.0) }
  }
}

// Each grain that's held chases its own place in a swarm, which swirls around the pointer.
fn Hand.carry(self, edit body: Moon) {
  center = @hovering_over(body)
  size = 4.0 + 13.0 * (F64(@scooped) / F64(scoop_capacity)).sqrt()
  body.steer((edit grain) => {
    if not grain.is_held { return }
    goal = center + place_in_swarm(grain.look, @held_for) * size
    grain.velocity = grain.velocity.mix((goal - grain.at) * (3.5 + 3.0 * grain.look), 0.2)
  })
}

// The swarm has three curling arms, which thin out toward their ends.
fn place_in_swarm(look: F64, seconds: F64) -> Vec3 {
  out = 1.0 - look.sqrt()
  arm = (fraction(look * 997.0) * 3.0).floor() + fraction(look * 7919.0).powi(3) * 0.7
  Vec3.of(direction(arm * tau / 3.0 - out * 3.0 + seconds) * out, fraction(look * 61.0) - 0.5)
}

fn fraction(number: F64) -> F64 { number - number.floor() }

fn Hand.hovering_over(self, body: Moon) -> Vec3 {
  ground = body.pile_at(@at).map(cell => mass.height(body.rubble.piles[cell])) else 0.0
  Vec3.of(@at, ground + 9.0)
}

fn Hand.pour(self, edit body: Moon) {
  // Into orbit, it pours only what fits under 20,000 in flight. Onto the moon, it never waits.
  spec flying = old body.rubble.flying.size
  spec wanted = min(45, old body.rubble.escaped)
  claim body.rubble.flying.size
    == if @is_clear_of(old body) {
      max(flying, min(flying + wanted, 20_000))
    } else {
      flying + wanted
    }

  // All that it adds is marked as poured, so it takes no other grain's room in the sky.
  claim body.rubble.flying.poured() - old body.rubble.flying.poured()
    == body.rubble.flying.size - flying

  (spout, drift) = (@hovering_over(body), @pouring_drift(body))
  for tried in 0..@room_to_pour(body) {
    spec added = min(tried, old body.rubble.escaped)

    invariant body.rubble.escaped == old body.rubble.escaped - added
    invariant body.rubble.flying.poured() == old body.rubble.flying.poured() + added

    spread = body.dice.in_disc()
    body.recall(
      spout + Vec3.of(spread * spout_radius, 0.0),
      Vec3.of(drift + spread * 1.5, -4.0),
      is_poured: true,
    )
  }
}

// How many grains it may pour in the next step.
fn Hand.room_to_pour(self, body: Moon) -> Int {
  if not @is_clear_of(body) { return pouring_rate }
  (pouring_waits_at - body.rubble.flying.size).clamp(0, pouring_rate)
}

// A few grains land or escape in most steps, so a pour that only replaces those is waiting too.
pub fn Hand.waits_for_room(self, body: Moon) -> Bool {
  @gesture is :using(:pour) and @room_to_pour(body) < pouring_rate
}

// Whether the spout is outside the circle that the moon sweeps.
fn Hand.is_clear_of(self, body: Moon) -> Bool {
  @at.length() > max(body.mass.reach + spout_radius, brush_radius)
}

// Poured grains keep pace with the ground below. Clear of the moon, they go into orbit instead,
// however slowly it spins. They go round its way, or clockwise if it's still.
fn Hand.pouring_drift(self, body: Moon) -> Vec2 {
  distance = @at.length()
  pull = body.field.at(Vec3.of(body.spin.to_moon(@at), 0.0))
  orbital_speed = (pull.length() * distance).sqrt()
  is_clear = @is_clear_of(body)
  speed = if is_clear { orbital_speed } else { min(body.spin.rate.abs() * distance, orbital_speed) }
  @at.perpendicular().normalize_or_zero() * if body.spin.rate < 0.0 { -speed } else { speed }
}
