// The moon as a whole: its shape decides its gravity, gravity and spin decide which grains slide,
// and the slides change its shape.
import ./dice { Dice }
import ./geometry { Vec2, Vec3, vec2 }
import ./gravity { Field }
import ./grid { Cell }
import ./ground { Ground }
import ./mass { Mass }
import ./rubble { Rubble }
import ./shapes { Shape }
import ./slope { Forces }
import ./spin { Spin }

pub const step_seconds = 1.0 / 60.0

pub type Moon {
  pub readonly rubble: Rubble,
  pub readonly mass: Mass,
  pub readonly field: Field,
  pub readonly ground: Ground,
  pub spin: Spin,
  dice: Dice,
}

pub fn Moon.new(shape: Shape, rate: F64, seed: u16 = 1) -> Moon {
  heap = shape.heap(seed)
  balance = Mass.of(heap.piles, vec2(0, 0))
  Moon {
    field: Field(heap.piles, balance),
    rubble: heap,
    mass: balance,
    ground: Ground(),
    spin: Spin(rate),
    dice: Dice(seed),
  }
}

pub fn Moon.step(edit self) {
  @spin.turn(step_seconds)

  // Piles are tried in a random order, so that landslides favor no direction.
  for _ in 0..@mass.cells.size.ceil_div(2) {
    @try_slide(@mass.cells[@dice.below(@mass.cells.size)])
  }

  @mass = Mass.of(@rubble.piles, @mass.center)
  @field.refresh_row(@rubble.piles, @mass)
  @ground.age(@mass.cells, step_seconds)
}

// Where a cell is, measured from the spin axis.
pub fn Moon.place_of(self, cell: Cell) -> Vec2 { grid.offset(cell, @mass.center) }

pub fn Moon.top_of(self, cell: Cell) -> Vec3 {
  Vec3.of(@place_of(cell), mass.height(@rubble.piles[cell]))
}

// What acts on the top grain of a pile.
pub fn Moon.forces_on(self, cell: Cell) -> Forces {
  top = @top_of(cell)
  Forces { gravity: whole(@field.at(top)), spin: whole(Vec3.of(@spin.fling(top.xy()), 0.0)) }
}

// Gravity at the surface comes to about 700 of these units.
fn whole(acceleration: Vec3) -> slope.Vector {
  scaled = acceleration * 50.0
  slope.Vector {
    x: scaled.x.to_int_clamped(),
    y: scaled.y.to_int_clamped(),
    z: scaled.z.to_int_clamped(),
  }
}

fn Moon.try_slide(edit self, cell: Cell) {
  heading = @rubble.slide(cell, @forces_on(cell), @ground.grip(cell)) else return
  @ground.follow_slide(cell, heading)

  // Like a skater's arms, a grain that moves outward slows the spin.
  (from, to) = (@place_of(cell), @place_of(grid.neighbor(cell, heading)))
  @add_angular_momentum(@spin.rate * (from.length_squared() - to.length_squared()))
}

// A moon of a few grains has almost no inertia, and each one that moved would send it reeling.
const least_inertia = 100_000.0

fn Moon.add_angular_momentum(edit self, amount: F64) {
  @spin.set_rate(@spin.rate + amount / max(@mass.inertia, least_inertia))
}
