// The moon as a whole: its shape decides its gravity, gravity and spin decide which grains slide,
// and the slides change its shape.
import ./dice { Dice }
import ./flight
import ./geometry { Vec2, Vec3, vec2 }
import ./gravity { Field }
import ./grid { Cell, Heading }
import ./ground { Ground, GroundKind }
import ./mass { Mass }
import ./rubble { Rubble, SavedRubble }
import ./shapes { Shape }
import ./slide_rule
import ./slope { Forces }
import ./spin { Spin }
import ./swarm { Grain }

pub const steps_per_second = 60
pub const step_seconds = 1.0 / F64(steps_per_second)

// A browser has to move every flying grain in each frame, so the sky is thinned to this many.
// Poured grains don't count, or pouring would make others vanish. The sky's other limit,
// `pouring_waits_at` in hand.stet, holds those back instead.
const most_unpoured = 30_000

// The arms begin this many cells past the moon's tips, and need this many grains to cross the view.
const arms_margin = 10.0
const thinnest_arms = 8000

// The most cells that a grain rolls in the step in which it lands.
const longest_roll = 12

// Play lands at most a scoopful or so at once, but a file can land every grain, and rolling them
// all would hang the page. Any more than this many in a step wait for their turn to slide.
const most_rolling = 30_000

// `lately_slid` and `lately_shed` count grains, and forget them over about half a second.
pub type Moon {
  pub readonly rubble: Rubble,
  pub readonly mass: Mass,
  pub readonly field: Field,
  pub readonly ground: Ground,
  pub readonly lately_slid: F64 = 0.0,
  pub readonly lately_shed: F64 = 0.0,
  pub spin: Spin,
  pub dice: Dice,
}
  // A pile loses only the grains that slide off it, unless a caller throws one. That covers a whole
  // step, with its shedding and its landings.
  claim every method except [throw] {
    every cell: Cell {
      @rubble.held_or_slid(cell) >= (old @rubble).held_or_slid(cell)
    }
  }
  claim every method except [set_ground] { @ground.kind == old @ground.kind }

// Whether a pile's slope exceeds its grip, under its own gravity and spin as they are now.
spec fn Moon.gives_way(self, cell: Cell) -> Bool {
  slide_rule.gives_way(@rubble.piles, cell, @forces_on(cell), @ground.grip(cell))
}

// Whether a pile's top grain would be lower on top of the neighbor that's this way.
spec fn Moon.leads_lower(self, cell: Cell, heading: Heading) -> Bool {
  slide_rule.ends_lower(
    @forces_on(cell),
    @forces_above(slide_rule.beside(cell, heading)),
    slide_rule.way_to(@rubble.piles, cell, heading),
  )
}

spec fn Moon.is_stable(self) -> Bool {
  every cell: Cell { not @gives_way(cell) }
}

pub fn Moon.new(shape: Shape, rate: F64, seed: u16 = 1) -> Moon {
  Moon.of(shape.heap(seed), rate, seed)
}

pub fn Moon.of(take heap: Rubble, rate: F64, seed: u16) -> Moon {
  moon_mass = Mass.of(heap.piles, vec2(0, 0))
  Moon {
    field: Field(heap.piles, moon_mass),
    rubble: heap,
    mass: moon_mass,
    ground: Ground(),
    spin: Spin(rate),
    dice: Dice(seed),
  }
}

// All that a Moon has. Its mass and its gravity lag behind its piles, so working them out afresh
// would start landslides that it wouldn't have had.
pub data SavedMoon {
  rubble: SavedRubble,
  mass: Mass,
  field: Field,
  ground: Ground,
  lately_slid: F64,
  lately_shed: F64,
  spin: Spin,
  dice: Dice,
}

pub fn Moon.saved(self) -> SavedMoon {
  SavedMoon {
    rubble: @rubble.saved(),
    mass: @mass,
    field: @field,
    ground: @ground,
    lately_slid: @lately_slid,
    lately_shed: @lately_shed,
    spin: @spin,
    dice: @dice,
  }
}

// Whether two moons are alike in every part, but for the proofs' own lists.
pub spec fn Moon.is_copy_of(self, other: Moon) -> Bool {
  @rubble.piles == other.rubble.piles
    and identical(@rubble.flying, other.rubble.flying)
    and @rubble.escaped == other.rubble.escaped
    and identical(self, Moon { ..other, rubble: @rubble })
}

// Whether two moons are alike in every part, but for their kind of ground.
pub spec fn Moon.differs_only_in_grip(self, other: Moon) -> Bool {
  @ground.differs_only_in_kind(other.ground) and identical(self, Moon { ..other, ground: @ground })
}

// This is none if the grains don't add up.
pub fn Moon.restore(take saved: SavedMoon) -> Moon? {
  Moon {
    rubble: try Rubble.restore(saved.rubble),
    mass: saved.mass,
    field: saved.field,
    ground: saved.ground,
    lately_slid: saved.lately_slid,
    lately_shed: saved.lately_shed,
    spin: saved.spin,
    dice: saved.dice,
  }
}

pub fn Moon.step(edit self) {
  // With nothing in flight and no slope over its grip, not a grain moves.
  claim if old @rubble.flying.size == 0 and (old self).is_stable() {
    @rubble.piles == old @rubble.piles and @rubble.flying.size == 0
  }

  // However much is shed, the sky ends the step within its limit.
  claim @rubble.flying.size - @rubble.flying.poured() <= 30_000

  // The next step can try any pile that this one has left.
  claim every cell: Cell { @mass.cells.has(cell) == (@rubble.piles[cell] > 0) }

  @spin.turn(step_seconds)
  @lately_slid *= 1.0 - 2.0 * step_seconds
  @lately_shed *= 1.0 - 2.0 * step_seconds
  @try_piles()
  @fly()
  @thin_the_sky()
  @mass = Mass.of(@rubble.piles, @mass.center)
  @field.follow_piles(@rubble.piles, @mass)
  @ground.age(@mass.cells, step_seconds)
  @ground.spread_quakes(@mass.cells, step_seconds)

  // The spin goes with the moon, or it would fling off the first grains of the next one.
  if @mass.is_spent() { @spin.set_rate(0.0) }
}

// Where a cell is, measured from the spin axis.
pub fn Moon.place_of(self, cell: Cell) -> Vec2 { grid.offset(cell, @mass.center) }

// The cell that's seen at this place in the sky, if it has any grains.
pub fn Moon.pile_at(self, in_sky: Vec2) -> Cell? {
  cell = grid.nearest(@spin.to_moon(in_sky) + @mass.center)
  if in_sky.length() < @mass.reach + 1.0 and @rubble.piles[cell] > 0 { cell } else { none }
}

pub fn Moon.top_of(self, cell: Cell) -> Vec3 {
  Vec3.of(@place_of(cell), mass.height(@rubble.piles[cell]))
}

// The direction in the sky that's away from gravity, at the top of a pile.
pub fn Moon.up_at(self, cell: Cell) -> Vec3 {
  up = @field.at(@top_of(cell)).normalize_or_zero() * -1.0
  Vec3.of(@spin.to_sky(up.xy()), up.z)
}

// What acts on the top grain of a pile.
pub fn Moon.forces_on(self, cell: Cell) -> Forces { @forces_at(@top_of(cell)) }

// What would act on one more grain, on top of that.
fn Moon.forces_above(self, cell: Cell) -> Forces {
  @forces_at(Vec3.of(@place_of(cell), mass.height(@rubble.piles[cell] + 1)))
}

fn Moon.forces_at(self, place: Vec3) -> Forces {
  Forces { gravity: whole(@field.at(place)), spin: whole(Vec3.of(@spin.fling(place.xy()), 0.0)) }
}

// Gravity at the surface comes to about 700 of these units.
fn whole(acceleration: Vec3) -> slope.Vector {
  scaled = acceleration * 50.0
  slope.Vector {
    x: scaled.x.to_int_clamped(),
    y: scaled.y.to_int_clamped(),
    z: scaled.z.to_int_clamped(),
  }
}

// Piles are tried in a random order, so that landslides favor no direction.
fn Moon.try_piles(edit self) {
  claim if (old self).is_stable() { identical(@rubble, old @rubble) }

  for _ in 0..@mass.cells.size.ceil_div(2) {
    invariant if (old self).is_stable() { identical(self, Moon { ..old self, dice: @dice }) }

    @try_slide(@mass.cells[@dice.below(@mass.cells.size)])
  }
}

// Slides a pile's top grain if its slope exceeds its grip and leads to a lower place, and may then
// shed it. Returns the cell that it has slid to, if it moved and is still on the moon.
fn Moon.try_slide(edit self, cell: Cell) -> ignorable Cell? {
  // It slides just when both of those hold, for this pile's own forces and grip. Otherwise nothing
  // changes, so nothing is shed without a slide.
  spec local = old slope.steepest(@rubble.piles, cell, @forces_on(cell))
  spec slides = (old self).gives_way(cell) and (old self).leads_lower(cell, local.heading)
  claim if not slides { result is none and identical(self, old self) }
  claim if slides { @rubble.slid_from == old @rubble.slid_from + [cell] }
  claim if result is some(to) { to == slide_rule.beside(cell, local.heading) }

  // One grain leaves the pile, and it's either on the pile that's returned or in flight. So
  // shedding takes only the grain that has just slid, and leaves every other pile as it was.
  spec before = old @rubble.piles
  claim if slides {
    @rubble.piles[cell] == before[cell] - 1
      and result != some(cell)
      and @rubble.flying.size == old @rubble.flying.size + (if result is none { 1 } else { 0 })
      and every other: Cell {
        other == cell
          or @rubble.piles[other] == before[other] + (if result == some(other) { 1 } else { 0 })
      }
  }

  // Most piles hold, so the far end of the way is only looked at for one that doesn't.
  (forces, grip) = (@forces_on(cell), @ground.grip(cell))
  heading = try slope.slide_heading(@rubble.piles, cell, forces, grip)
  next = grid.neighbor(cell, heading)
  way = slope.step_toward(@rubble.piles, cell, heading)
  if not slope.ends_lower(forces, @forces_above(next), way) { return none }

  // The heading was needed first, to find that far end. Rubble applies the same rule again instead
  // of taking a heading, so that no caller can move a grain that should hold.
  _ = try @rubble.slide(cell, forces, grip)
  @ground.follow_slide(cell, heading)
  @lately_slid += 1.0

  // Like a skater's arms, a grain that moves outward slows the spin.
  (from, to) = (@place_of(cell), @place_of(next))
  @add_angular_momentum(@spin.rate * (from.length_squared() - to.length_squared()))

  if not @is_over_the_brink(next) { return next }
  onward = @spin.to_sky(to - from) + @dice.in_disc() * 1.1
  @throw(next, Vec3.of(onward, @dice.between(-0.5, 0.5)))
  @lately_shed += 1.0
  none
}

// Whether the grain that has just slid here is shed. It is if it has left the rim or come to the
// edge of the gravity field, but only where spin beats gravity. Anywhere else it would fall back,
// and loosen the ground for the next, without end.
fn Moon.is_over_the_brink(self, cell: Cell) -> Bool {
  place = @place_of(cell)
  (@rubble.piles[cell] == 1 or place.length() > F64(gravity.extent - 2)) and @lift_at(place) > 0.0
}

// By how much spin beats gravity, at a place on the plane of the equator. It's measured against
// gravity's own direction, which is away from the axis inside a ring or between two pieces.
fn Moon.lift_at(self, place: Vec2) -> F64 {
  pull = @field.at(Vec3.of(place, 0.0)).xy()
  -(pull + @spin.fling(place)).dot(pull.normalize_or_zero())
}

// How far out spin cancels gravity, in this direction. It's none if the moon is barely turning.
pub fn Moon.balance_distance(self, outward: Vec2) -> F64? {
  var inside = 0.0, outside = flight.escape_distance
  if @lift_at(outward * outside) <= 0.0 { return none }
  for _ in 0..14 {
    middle = (inside + outside) / 2.0
    if @lift_at(outward * middle) > 0.0 { outside = middle } else { inside = middle }
  }

  outside
}

// Throws a pile's top grain into flight. It keeps the speed of the turning ground, and gains
// `kick`. It begins `head_start` above the pile.
pub fn Moon.throw(edit self, cell: Cell, kick: Vec3, head_start: F64 = 0.0, is_held: Bool = false) {
  top = @top_of(cell)
  at = @spin.to_sky(top.xy() + @dice.in_disc() * 0.5)
  velocity = Vec3.of(@spin.ground_velocity(at), 0.0) + kick
  @rubble.launch(cell, Grain {
    at: Vec3.of(at, top.z + head_start),
    velocity,
    look: @dice.roll(),
    is_held,
  })

  @ground.uncover(cell)
}

// Brings an escaped grain back into flight, if there is one.
pub fn Moon.recall(edit self, at: Vec3, velocity: Vec3, is_poured: Bool = false) {
  @rubble.recall(Grain { at, velocity, look: @dice.roll(), is_poured })
}

pub fn Moon.shake(edit self, in_sky: Vec2, strength: F64) {
  @ground.start_quake(@spin.to_moon(in_sky) + @mass.center, strength)
}

pub fn Moon.set_ground(edit self, kind: GroundKind) { @ground.set_kind(kind) }

pub fn Moon.steer(edit self, change: fn(edit Grain)) { @rubble.steer(change) }

fn Moon.fly(edit self) {
  claim if old @rubble.flying.size == 0 {
    @rubble.piles == old @rubble.piles and @rubble.flying.size == 0
  }

  @rubble.steer((edit grain) => flight.fall(edit grain, @field, @spin, step_seconds))
  var landed = 0
  for index in reverse 0..@rubble.flying.size {
    grain = @rubble.flying.get(index)
    if flight.pile_hit(grain, @rubble.piles, @mass, @spin) is some(cell) {
      @land(index, cell, roll: if landed < most_rolling { longest_roll } else { 0 })
      landed += 1
    } else if flight.is_adrift_beyond(grain, flight.escape_distance) {
      @rubble.lose(index)
    }
  }
}

// A grain that lands drags the ground along with it. `roll` is the most cells that it then rolls.
fn Moon.land(edit self, index: Size, cell: Cell, roll: Int = longest_roll) {
  grain = @rubble.flying.get(index)
  skid = grain.velocity.xy() - @spin.ground_velocity(grain.at.xy())
  @add_angular_momentum(grain.at.xy().cross(skid))
  @rubble.land(index, cell)
  @ground.cover(cell, 1.0)

  // It rolls on at once if it can. If it waited for its turn, a downpour would build a spire.
  var rolling = cell
  for _ in 0..roll { rolling = @try_slide(rolling) else return }
}

// A crowded sky gives up grains at random, so that the arms grow fainter the farther they've flown.
// Those near the moon are spared, unless that would wear the arms down to a rim.
fn Moon.thin_the_sky(edit self) {
  claim @rubble.piles == old @rubble.piles

  // No poured grain is given up, and how many others are doesn't depend on what's been poured.
  spec poured = old @rubble.flying.poured()
  claim @rubble.flying.poured() == poured
  claim @rubble.flying.size - poured == min(old @rubble.flying.size - poured, 30_000)

  limit = most_unpoured + @rubble.flying.poured()
  excess = @rubble.flying.size - limit
  if excess <= 0 { return }
  near = @mass.reach + arms_margin
  in_arms = @rubble.flying.count(grain => can_give_up(grain, near))
  spared = if in_arms - excess >= thinnest_arms { near } else { 0.0 }

  // This ends, since a scoop holds far fewer grains than crowd the sky.
  while @rubble.flying.size > limit {
    index = @dice.below(@rubble.flying.size)
    if can_give_up(@rubble.flying.get(index), spared) { @rubble.lose(index) }
  }
}

fn can_give_up(grain: Grain, beyond: F64) -> Bool {
  not grain.is_poured and flight.is_adrift_beyond(grain, beyond)
}

// A tiny moon has so little inertia that each clump which landed would spin it apart again. So none
// counts as easier to turn than about a fifth of a whole one.
const least_inertia = 20_000_000.0

fn Moon.add_angular_momentum(edit self, amount: F64) {
  @spin.set_rate(@spin.rate + amount / max(@mass.inertia, least_inertia))
}
