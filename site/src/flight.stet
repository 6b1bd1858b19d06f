// Grains in flight, which fall through the moon's gravity until they land or escape.
import ./geometry { Vec3, vec3 }
import ./gravity { Field }
import ./grid { Cell }
import ./mass { Mass }
import ./spin { Spin }
import ./swarm { Grain }

// A grain that gets this far from the moon has escaped.
pub const escape_distance = 170.0

// Sunlight presses on loose gravel, and blows it out into a tail.
const sun_push = vec3(0.3, 0.175, 0.0)

// A seed stops growing once there are about enough grains to fill it. That's well over the number
// at which a moon counts as gone, since those may all be strays, far from the middle.
const seed_radius = 6.0
const seed_grains = 2500

pub fn fall(edit grain: Grain, field: Field, turning: Spin, seconds: F64) {
  if not grain.is_held {
    pull = field.at(Vec3.of(turning.to_moon(grain.at.xy()), grain.at.z))
    grain.velocity += (Vec3.of(turning.to_sky(pull.xy()), pull.z) + sun_push) * seconds
  }

  grain.at += grain.velocity * seconds
}

// The cell whose pile this grain has run into, on either side of the equator.
pub fn pile_hit(grain: Grain, piles: [Size], moon_mass: Mass, turning: Spin) -> Cell? {
  if grain.is_held { return none }

  // With little left to land on, grains that meet at the middle clump together and seed a new moon.
  is_seed = moon_mass.grains < seed_grains and grain.at.length() < seed_radius
  bound = moon_mass.reach + 1.0
  if not is_seed and grain.at.xy().length_squared() > bound * bound { return none }
  cell = grid.nearest(turning.to_moon(grain.at.xy()) + moon_mass.center)
  if is_seed or grain.at.z.abs() < mass.height(piles[cell]) { cell } else { none }
}

// Every loose grain is adrift beyond 0, even one at the very middle, where a file may put it.
pub fn is_adrift_beyond(grain: Grain, distance: F64) -> Bool {
  not grain.is_held and grain.at.length_squared() >= distance * distance
}
