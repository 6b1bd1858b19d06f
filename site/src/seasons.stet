// What happens to a moon that's left alone. Sunlight on a lopsided body winds its spin up and down,
// as it does to real asteroids over ages, and once a year the moon meets the gravel that it lost.
import bytes { Bytes }
import math { pi }
import ./geometry { Vec2, Vec3, direction }
import ./moon { Moon, step_seconds, steps_per_second }

pub table Season | seconds: Int | words: Str {
  quickening     | 55           | "Sunlight is speeding it up."
  slowing        | 22           | "Sunlight is slowing it down."
  raining        | 22           | "It's crossing its own trail."
}

table after(season: Season) -> Season {
  :quickening => :slowing
  :slowing    => :raining
  :raining    => :quickening
}

// The rain leaves this many grains escaped, so that there's some gravel to pour.
const kept_for_pouring = 35_000
const largest_clump = 3000
const fall_seconds = 3.0

pub type Year { pub readonly season: Season = :quickening, steps: Int = 0 }
pub Year is Bytes

// A new moon is already spinning fast, so its first season is well along.
pub fn Year.new() -> Year { Year { steps: 30 * steps_per_second } }

// Whether a file's place in the seasons is one that a year has.
pub fn Year.is_sound(self) -> Bool { 0 <= @steps < @season.seconds * steps_per_second }

pub fn Year.step(edit self, edit body: Moon) {
  // A season changes the spin or sends rain, and touches no pile itself.
  claim body.rubble.piles == old body.rubble.piles

  rate = body.spin.rate
  match @season {
    :quickening => body.spin.set_rate(rate + sunlight_torque(rate) * step_seconds)
    :slowing => body.spin.set_rate(rate * (1.0 - 0.04 * step_seconds))
    :raining => if @steps % 70 == 0 { send_clump(edit body) }
  }

  @steps += 1
  if @steps >= @season.seconds * steps_per_second { (@season, @steps) = (after(@season), 0) }
}

// It hurries through the slow spins, at which little happens, and keeps the moon's direction.
fn sunlight_torque(rate: F64) -> F64 {
  strength = if rate.abs() < 0.4 { 0.018 } else { 0.009 }
  if rate < 0.0 { -strength } else { strength }
}

// A clump comes in from high over the equator, and is drawn out into a streak as it falls.
fn send_clump(edit body: Moon) {
  (start, target) = aim(edit body)
  velocity = (target - start) / fall_seconds
  for _ in 0..min(largest_clump, (body.rubble.escaped - kept_for_pouring) / 6) {
    lag = body.dice.roll().powi(2)
    scatter = Vec3.of(body.dice.in_disc() * (1.5 + lag * 6.0), 0.0)
    body.recall(start + scatter, velocity * (1.0 - lag * 0.3))
  }
}

// Shedding wears a moon round and flat. So most clumps are aimed at where one of two opposite ends
// will be, which builds its tips again, and a few fall on its pole.
fn aim(edit body: Moon) -> (Vec3, Vec3) {
  end = direction(F64(body.dice.below(2)) * pi)
  facing = body.spin.to_sky(direction(body.spin.rate * fall_seconds))
  approach = end.rotate(facing).rotate(direction(body.dice.between(-0.9, 0.9)))
  if body.dice.roll() < 0.12 {
    return (Vec3.of(approach * 80.0, 125.0), Vec3.of(end.rotate(facing), 25.0))
  }

  target = ground_nearest(body, end * body.mass.reach * 0.9)
  (Vec3.of(approach * 130.0, 70.0), Vec3.of(target.rotate(facing), 4.0))
}

// A moon in pieces may have only space or a few stray grains at its ends, so this looks for a pile
// of some height. One that's gone can only start again from the middle.
fn ground_nearest(body: Moon, place: Vec2) -> Vec2 {
  if body.mass.is_spent() { return Vec2.zero() }
  piles = body.rubble.piles
  tallest = piles.max() else panic("the grid has cells")
  places =
    body.mass.cells.filter(cell => piles[cell] * 4 >= tallest).map(cell => body.place_of(cell))
  places.min_by(ground => (ground - place).length_squared()) else panic("the tallest is listed")
}
