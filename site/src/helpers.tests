import bytes
import math
import ./dice { Dice }
import ./geometry { Vec2, vec2 }
import ./grid
import ./ground { GroundKind }
import ./hand { Tool }
import ./history { History }
import ./moon { Moon }
import ./rubble { Rubble }
import ./shapes { Shape }
import ./swarm { Grain, Swarm }
import ./world { Order, SavedWorld, World }

// This lets one helper run a Moon, a World or a History.
pub trait Stepping { take_step(edit self) }

Moon is Stepping {
  fn take_step(edit self) { @step() }
}

World is Stepping {
  fn take_step(edit self) { @step() }
}

History is Stepping {
  fn take_step(edit self) { @step() }
}

pub fn run<T: Stepping>(edit subject: T, seconds: F64) {
  for _ in 0..(seconds * 60.0).round().to_int_clamped() { subject.take_step() }
}

pub trait Spinning: Stepping { set_spin(edit self, rate: F64) }

Moon is Spinning {
  fn set_spin(edit self, rate: F64) { @spin.set_rate(rate) }
}

// This is a person's order, so it keeps the seasons off too.
World is Spinning {
  fn set_spin(edit self, rate: F64) { @obey(:set_spin(rate)) }
}

// Slides and landings change the spin, so this sets it again before each step.
pub fn hold_spin<T: Spinning>(edit subject: T, rate: F64, steps: Int) {
  for _ in 0..steps {
    subject.set_spin(rate)
    subject.take_step()
  }
}

// Holds the fastest spin until no more than this many grains are on the moon.
pub fn wear_down(edit moon: Moon, grains: Int) {
  while moon.mass.grains > grains { hold_spin(edit moon, 0.9, 1) }
}

// How many grains would have to move to turn one set of piles into the other.
pub fn moved(before: [Size], after: [Size]) -> Int {
  var count = 0
  for cell, pile in before { count += max(pile - after[cell], 0) }
  count
}

pub fn grains_in(flying: Swarm) -> List<Grain> { List.filled_by(flying.size, k => flying.get(k)) }

// A still peanut that has turned an eighth of a circle. Its long axis runs from the upper left of
// the sky to the lower right, so a mix-up of the moon's places and the sky's misses it.
pub fn turned_peanut() -> Moon {
  var body = Moon(:peanut, 0.5)
  body.spin.turn(math.pi / 2.0)
  body.spin.set_rate(0.0)
  body
}

// A still moon such as play can leave: one to four balls, which may or may not touch. None has a
// radius over `largest`.
pub fn in_pieces(seed: u16, largest: F64) -> Moon {
  var dice = Dice(seed)
  balls =
    List.filled_by(1 + seed % 4, _ => (dice.in_disc() * 24.0, dice.between(0.5, 1.0) * largest))
  of_balls(balls, seed)
}

// A still moon, from each ball's center and radius.
pub fn of_balls(balls: [(Vec2, F64)], seed: u16) -> Moon {
  heap = Rubble.new(cell => {
    squared =
      balls.map(((center, radius)) => radius * radius - grid.offset(cell, center).length_squared())
    (max(squared.max() else 0.0, 0.0).sqrt() * 6.0).to_int_clamped(0, 1000)
  })

  Moon.of(heap, 0.0, seed)
}

pub fn has_same_grains(one: Rubble, other: Rubble) -> Bool {
  one.piles == other.piles and one.flying == other.flying and one.escaped == other.escaped
}

// Whether two worlds have the same moon, season and view, down to the dice. Their waits may differ.
pub fn is_same(one: World, other: World) -> Bool {
  has_same_grains(one.moon.rubble, other.moon.rubble)
    and one.moon.mass == other.moon.mass
    and one.moon.field == other.moon.field
    and one.moon.ground == other.moon.ground
    and one.moon.lately_slid == other.moon.lately_slid
    and one.moon.lately_shed == other.moon.lately_shed
    and one.moon.spin == other.moon.spin
    and one.moon.dice == other.moon.dice
    and one.flashes == other.flashes
    and one.year == other.year
    and (one.view_radius, one.time) == (other.view_radius, other.time)
}

// A good moon's file, once it has been changed.
pub fn altered(good: [u8], change: fn(edit SavedWorld)) -> List<u8> {
  (first_line, rest) = good.cut('\n')
  var saved = bytes.try_decode<SavedWorld>(rest else []) else panic("the file is good")
  change(edit saved)
  concat([first_line, "\n", bytes.encode(saved)])
}

// What a person does, in numbers that a test can generate. A press is on or near the moon, a move
// is about as far as a wide window goes, and a far move is well outside any.
pub type Play =
  | press(x: i8, y: i8, Tool)
  | move(x: i8, y: i8)
  | move_far(x: i8, y: i8)
  | release
  | spin(i8)
  | ground(GroundKind)
  | new_moon(Shape, seed: u8)

pub fn Play.order(self) -> Order {
  match self {
    :press(x, y, tool) => :press(vec2(F64(x), F64(y)) / 160.0, tool)
    :move(x, y) => :move(vec2(F64(x), F64(y)) / 40.0)
    :move_far(x, y) => :move(vec2(F64(x), F64(y)))
    :release => :release
    :spin(rate) => :set_spin(F64(rate) / 100.0)
    :ground(kind) => :set_ground(kind)
    :new_moon(shape, seed) => :start_over(shape, seed)
  }
}
