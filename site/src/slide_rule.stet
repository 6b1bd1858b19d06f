// What it means for a slope to exceed a grip, for claims to use. None of it runs. It has its own
// compass, numbers and geometry, and calls nothing in grid.stet or slope.stet, so that a slip there
// breaks a proof. Don't merge it with them.
import ./grid { Cell, Heading }
import ./slope { Forces }

// A way through space, in grains. A cell is 6 grains wide.
pub spec data Way { east: Int, south: Int, up: Int }

spec fn cells_east(heading: Heading) -> Int {
  match heading {
    :northeast | :east | :southeast => 1
    :northwest | :west | :southwest => -1
    :north | :south => 0
  }
}

spec fn cells_south(heading: Heading) -> Int {
  match heading {
    :southwest | :south | :southeast => 1
    :northwest | :north | :northeast => -1
    :west | :east => 0
  }
}

// The grid has 160 rows of 160 cells, and its opposite edges meet.
pub spec fn beside(cell: Cell, heading: Heading) -> Int {
  claim 0 <= result < 160 * 160

  wrapped(cell / 160 + cells_south(heading)) * 160 + wrapped(cell % 160 + cells_east(heading))
}

spec fn wrapped(line: Int) -> Int {
  if line == -1 { 159 } else if line == 160 { 0 } else { line }
}

// From the top grain of a pile to the free place on top of its neighbor.
pub spec fn way_to(piles: [Size], cell: Cell, heading: Heading) -> Way {
  require piles.size == 160 * 160

  Way {
    east: 6 * cells_east(heading),
    south: 6 * cells_south(heading),
    up: (piles[beside(cell, heading)] + 1) - piles[cell],
  }
}

pub spec fn pull(forces: Forces) -> Way {
  Way {
    east: forces.gravity.x + forces.spin.x,
    south: forces.gravity.y + forces.spin.y,
    up: forces.gravity.z + forces.spin.z,
  }
}

pub spec fn dot(a: Way, b: Way) -> Int { a.east * b.east + a.south * b.south + a.up * b.up }

pub spec fn is_downhill(forces: Forces, way: Way) -> Bool { dot(pull(forces), way) > 0 }

// Down can turn a long way between the foot of a cliff and its top. So the end of a way is lower
// only if it's downhill for the mean of the pulls at its two ends. The way back then never is.
pub spec fn ends_lower(start: Forces, end: Forces, way: Way) -> Bool {
  dot(pull(start), way) + dot(pull(end), way) > 0
}

// The sine of the angle by which a way dips below the level is pull · way / (|pull| |way|).
pub spec fn dips_beyond(forces: Forces, way: Way, grip: Int) -> Bool {
  down = pull(forces)
  is_downhill(forces, way) and sine_exceeds(dot(down, way), dot(down, down), dot(way, way), grip)
}

// A grip is a sine squared, in whole thousandths, so to exceed it is to reach the next thousandth.
pub spec fn sine_exceeds(fall: Int, pull_squared: Int, way_squared: Int, grip: Int) -> Bool {
  opaque

  1000 * fall * fall >= (grip + 1) * (pull_squared * way_squared)
}

// The way to the neighbor has to be downhill. Then either it's steeper than the grip, or the ground
// drops away there, and the way straight out over the edge is.
pub spec fn is_too_steep(forces: Forces, way: Way, grip: Int) -> Bool {
  is_downhill(forces, way)
    and (dips_beyond(forces, way, grip)
      or (way.up < 0 and dips_beyond(forces, Way { ..way, up: 0 }, grip)))
}

// The spec's rule: there's a grain here, and its slope to some neighbor exceeds its grip.
pub spec fn gives_way(piles: [Size], cell: Cell, forces: Forces, grip: Int) -> Bool {
  require piles.size == 160 * 160

  piles[cell] > 0
    and any heading: Heading { is_too_steep(forces, way_to(piles, cell, heading), grip) }
}
