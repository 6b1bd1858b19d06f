// The moon, and all that happens to it.
import bytes { Bytes }
import ./geometry { Vec2 }
import ./grid { Cell }
import ./ground { GroundKind }
import ./hand { Hand, Tool }
import ./impact { Flash }
import ./moon { Moon, SavedMoon, step_seconds }
import ./seasons { Season, Year }
import ./shapes { Shape }

// What a person asks for. A place is measured from the window's middle, and its nearest edge is 1
// away.
pub type Order =
  | press(at: Vec2, Tool)
  | move(to: Vec2)
  | release
  | set_spin(rate: F64)
  | nudge_spin(change: F64)
  | set_ground(GroundKind)
  | next_ground
  | start_over(Shape, seed: u16)

const close_view = 56.0
const wide_view = 88.0

// The seasons and the meteors wait for this long after a person does anything to the moon. When
// the page opens nobody has, so they start almost at once.
const patience_seconds = 25.0
const opening_seconds = 2.0
const seconds_between_meteors = 18.0

// `view_radius` is how many cells there are from the middle of the window to its nearest edge.
pub type World {
  pub readonly moon: Moon,
  pub readonly hand: Hand? = none,
  pub readonly flashes: List<Flash> = [],
  pub readonly view_radius: F64 = close_view,
  pub readonly time: F64 = 0.0,
  pub readonly year: Year = Year(),
  nature_resumes_at: F64 = opening_seconds,
}

pub fn World.new(shape: Shape, seed: u16) -> World { World { moon: Moon(shape, shape.spin, seed) } }

// All that a World has, but for the wait and any press.
pub data SavedWorld {
  moon: SavedMoon,
  flashes: List<Flash>,
  view_radius: F64,
  time: F64,
  year: Year,
}

pub SavedWorld is Bytes

pub fn World.saved(self) -> SavedWorld {
  SavedWorld {
    moon: @moon.saved(),
    flashes: @flashes,
    view_radius: @view_radius,
    time: @time,
    year: @year,
  }
}

// Whether two worlds are alike in every part, but for the wait, any press and the proofs' own
// lists.
pub spec fn World.is_copy_of(self, other: World) -> Bool {
  @moon.is_copy_of(other.moon) and identical(self, World {
    ..other,
    moon: @moon,
    hand: @hand,
    nature_resumes_at: @nature_resumes_at,
  })
}

// This is none if the grains don't add up.
pub fn World.restore(take saved: SavedWorld) -> World? {
  World {
    moon: try Moon.restore(saved.moon),
    flashes: saved.flashes,
    view_radius: saved.view_radius,
    time: saved.time,
    year: saved.year,
  }
}

// Whether an order asks for the ground that the moon already has.
pub fn World.ignores(self, order: Order) -> Bool {
  order is :set_ground(kind) and kind == @moon.ground.kind
}

pub fn World.obey(edit self, order: Order) {
  // Choosing the ground that's already chosen does nothing. Every other order puts nature off for
  // 25 seconds, even one that replaces the whole world.
  claim if order is :set_ground(kind) and kind == old @moon.ground.kind {
    identical(self, old self)
  } else {
    identical(@nature_resumes_at, @time + 25.0)
  }

  // There's a hand from each press until its release, whatever else is asked for in between.
  claim (@hand is not none) == match order {
    :press(_, _) => true
    :release => false
    else => old @hand is not none
  }

  // Only a strike or a new moon changes a pile.
  claim order is :press(_, :strike) | :start_over(_, _)
    or @moon.rubble.piles == old @moon.rubble.piles

  // The moon has the ground that was asked for, and no other order changes that, not even New moon.
  claim @moon.ground.kind == match (order, old @moon.ground.kind) {
    (:set_ground(kind), _) => kind
    (:next_ground, :sand) => :gravel
    (:next_ground, :gravel) => :boulders
    (:next_ground, :boulders) => :sand
    (_, kept) => kept
  }

  // A change of ground shakes nothing, and leaves the spin, the dice and any press as they were.
  claim if order is :set_ground(_) | :next_ground {
    @moon.differs_only_in_grip(old @moon)
      and identical(self, World { ..old self, moon: @moon, nature_resumes_at: @nature_resumes_at })
  }

  if @ignores(order) { return }
  match order {
    :press(at, tool) => @press(at * @view_radius, tool)
    :move(to) => if edit @hand is some(held) { held.move(edit @moon, to * @view_radius) }
    :release => {
      hand.let_go(edit @moon)
      @hand = none
    }
    :set_spin(rate) => @moon.spin.set_rate(rate)
    :nudge_spin(change) => @moon.spin.set_rate(@moon.spin.rate + change)
    :set_ground(kind) => @moon.set_ground(kind)
    :next_ground => @moon.set_ground(ground.after(@moon.ground.kind))
    :start_over(shape, seed) => @start_over(shape, seed)
  }

  @nature_resumes_at = @time + patience_seconds
}

// A pointer that's still pressed stays where it is in the window, though the view starts over.
fn World.start_over(edit self, shape: Shape, seed: u16) {
  pressed = @hand.map(held => held.afresh_at(held.at * (close_view / @view_radius)))
  kind = @moon.ground.kind
  self = World { ..World(shape, seed), hand: pressed }
  @moon.set_ground(kind)
}

// Whether this is the kept world in every part, with no hand on it and 25 seconds to wait.
pub spec fn World.is_return_of(self, kept: World) -> Bool {
  identical(self, World { ..kept, hand: none, nature_resumes_at: kept.time + 25.0 })
}

// Puts another world in this one's place, just as it was left, but for the wait and any press.
pub fn World.bring_back(edit self, take kept: World) {
  claim @is_return_of(old kept)

  wait_ends_at = kept.time + patience_seconds
  self = World { ..kept, hand: none, nature_resumes_at: wait_ends_at }
}

fn World.press(edit self, at: Vec2, tool: Tool) {
  pressed = Hand.press(@moon, at, tool)
  if pressed.gesture is :using(:strike) { @strike(at, hand.brush_radius) }
  @hand = pressed
}

fn World.strike(edit self, at: Vec2, radius: F64) {
  if impact.strike(edit @moon, at, radius) is some(flash) { @flashes.push(flash) }
}

pub fn World.step(edit self) {
  // No season moves on and no meteor falls until that wait is over, or while a pointer is pressed.
  claim identical(@time, old @time + 1.0 / 60.0)
  claim identical(@nature_resumes_at, old @nature_resumes_at)
  claim (@hand is none) == (old @hand is none)
  claim before World.let_nature_work(_) {
    old @hand is none and old @time + 1.0 / 60.0 >= old @nature_resumes_at
  }

  claim never uses Year.step except [World.let_nature_work]
  claim never uses impact.strike except [World.let_nature_work]

  // No season, meteor or tool changes the kind of ground.
  claim @moon.ground.kind == old @moon.ground.kind

  // Nothing is dug up unless the person is scooping.
  claim before Hand.dig(_, _) { old @hand is some(held) and held.gesture is :using(:scoop) }

  // With no scoop and no meteor, a pile loses only the grains that slide off it.
  claim if Hand.dig never called and impact.strike never called {
    every cell: Cell {
      @moon.rubble.held_or_slid(cell) >= (old @moon.rubble).held_or_slid(cell)
    }
  }

  @time += step_seconds
  if edit @hand is some(held) { held.step(edit @moon) } else { @frame_the_view() }
  if @season() is not none { @let_nature_work() }
  @moon.step()
  for edit flash in @flashes { flash.age += step_seconds }
  @flashes.retain(flash => flash.age < impact.flash_seconds)
}

// This is none while a person is at work on the moon.
pub fn World.season(self) -> Season? {
  if @hand is none and @time >= @nature_resumes_at { @year.season } else { none }
}

// Whether the next step is the one in which the seasons take over.
pub fn World.is_nature_about_to_resume(self) -> Bool {
  @hand is none and @time < @nature_resumes_at <= @time + step_seconds
}

fn World.let_nature_work(edit self) {
  @year.step(edit @moon)
  if @moon.dice.roll() < step_seconds / seconds_between_meteors {
    at = @moon.dice.in_disc() * (@moon.mass.reach * 0.7)
    @strike(at, @moon.dice.between(3.0, 6.5))
  }
}

// The view draws back to take in flying gravel, or a moon that has grown long.
fn World.frame_the_view(edit self) {
  crowding = min(F64(@moon.rubble.flying.size) / 4000.0, 1.0)
  wanted = max(close_view + (wide_view - close_view) * crowding, @moon.mass.reach * 1.35)
  @view_radius += (wanted - @view_radius) * step_seconds / 3.0
}
