// The rule for when a resting grain slides, and where to, which is `slide_heading` at the end. It's
// all in whole numbers, so that it can be proved.
import ./grid { Cell, Heading }
import ./slide_rule { Way, dips_beyond, is_too_steep, sine_exceeds, way_to }

// A pile of this many grains is as tall as a cell is wide.
pub const grains_per_cell = 6

pub data Vector { x: Int, y: Int, z: Int }

// What acts on a resting grain. Any unit will do, since a slope depends only on the direction.
pub data Forces { gravity: Vector, spin: Vector }

// A slope is measured by the square of its sine, in thousandths, which needs no square root. Level
// ground is 0, 30 degrees is 250, 45 degrees is 500, and a sheer drop is 1000.
pub const sheer = 1000

// The steepest slope that a grain can rest on.
pub type Grip = Int where 0 <= it <= sheer

pub data Descent { heading: Heading, steepness: Int }

fn Vector.dot(self, other: Vector) -> Int { @x * other.x + @y * other.y + @z * other.z }

fn Vector.length_squared(self) -> Int {
  claim result > 0 or (@x == 0 and @y == 0 and @z == 0)

  @dot(self)
}

pub fn Forces.down(self) -> Vector {
  Vector { x: @gravity.x + @spin.x, y: @gravity.y + @spin.y, z: @gravity.z + @spin.z }
}

// The work that gravity and spin together do on a grain that takes this step.
spec fn work(forces: Forces, step: Vector) -> Int {
  (forces.gravity.x + forces.spin.x) * step.x
    + (forces.gravity.y + forces.spin.y) * step.y
    + (forces.gravity.z + forces.spin.z) * step.z
}

spec fn as_way(step: Vector) -> Way { Way { east: step.x, south: step.y, up: step.z } }

// How steeply a step falls below the level. It's 0 for one that's level or uphill.
pub fn steepness(forces: Forces, step: Vector) -> Int {
  claim result >= 0
  claim if work(forces, step) <= 0 { result == 0 }
  claim every grip: Grip { (result > grip) == dips_beyond(forces, as_way(step), grip) }

  down = forces.down()
  fall = down.dot(step)
  if fall <= 0 { return 0 }
  (force_squared, step_squared) = (down.length_squared(), step.length_squared())

  // These are the very lengths that the rule's definition uses.
  spec pull = slide_rule.pull(forces)
  spec way = as_way(step)
  prove force_squared == slide_rule.dot(pull, pull) and step_squared == slide_rule.dot(way, way)
  share_of_sheer(fall, force_squared, step_squared)
}

// The sine of a slope is its fall, over the lengths of the force and of the step.
fn share_of_sheer(fall: Int, force_squared: Int, step_squared: Int) -> Int {
  proved require fall > 0 and force_squared > 0 and step_squared > 0
  claim result >= 0
  claim every grip: Grip {
    (result > grip) == sine_exceeds(fall, force_squared, step_squared, grip)
  }

  sheer * fall * fall / (force_squared * step_squared)
}

// The way from a pile's top grain to where it would lie on a neighboring pile, in grains.
pub fn step_toward(piles: [Size], cell: Cell, heading: Heading) -> Vector {
  require piles.size == grid.cell_count
  claim as_way(result) == way_to(piles, cell, heading)

  Vector {
    x: heading.dx * grains_per_cell,
    y: heading.dy * grains_per_cell,
    z: piles[grid.neighbor(cell, heading)] + 1 - piles[cell],
  }
}

// The slope down to a neighbor. Where the ground drops away, a grain can also be pulled straight
// out over the edge, and the steeper way counts. Without that, a cliff would cling on at any spin.
fn slope_of(forces: Forces, step: Vector) -> Int {
  claim every grip: Grip { (result > grip) == is_too_steep(forces, as_way(step), grip) }

  if forces.down().dot(step) <= 0 { return 0 }
  over_edge = if step.z < 0 { steepness(forces, Vector { ..step, z: 0 }) } else { 0 }
  max(steepness(forces, step), over_edge)
}

// Whether a step leads to a lower place, given what acts on a grain at each end of it.
pub fn ends_lower(start: Forces, end: Forces, step: Vector) -> Bool {
  claim result == slide_rule.ends_lower(start, end, as_way(step))

  start.down().dot(step) + end.down().dot(step) > 0
}

// The local slope, which is that of the steepest step to a neighbor.
pub fn steepest(piles: [Size], cell: Cell, forces: Forces) -> Descent {
  require piles.size == grid.cell_count
  claim result.steepness == slope_of(forces, step_toward(piles, cell, result.heading))
  claim every heading: Heading {
    slope_of(forces, step_toward(piles, cell, heading)) <= result.steepness
  }

  claim every grip: Grip {
    if result.steepness <= grip { not slide_rule.gives_way(piles, cell, forces, grip) }
  }

  var best = Descent { heading: :east, steepness: -1 }
  for heading in Heading.all {
    found = slope_of(forces, step_toward(piles, cell, heading))
    if found > best.steepness { best = Descent { heading, steepness: found } }
  }

  best
}

// The slide rule: a pile's top grain goes down its steepest slope, if that exceeds its grip. This
// is none if it holds, or there's no grain.
pub fn slide_heading(piles: [Size], cell: Cell, forces: Forces, grip: Grip) -> Heading? {
  require piles.size == grid.cell_count

  if piles[cell] == 0 { return none }
  descent = steepest(piles, cell, forces)
  if descent.steepness > grip { descent.heading } else { none }
}
