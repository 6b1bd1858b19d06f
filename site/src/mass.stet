// Where the moon's mass is, which decides the axis that it spins about and how hard it is to turn.
import ./file_limits { vast }
import ./geometry { Vec2, vec2 }
import ./grid { Cell }
import ./rubble
import ./slope { grains_per_cell }

// The grid wraps around, so no cell is farther from the center than half of its diagonal.
const farthest_pile = 114.0

// `cells` are those that hold any grains, `center` is a place on the grid, and `reach` is how far
// the farthest pile is from it. A grain weighs 1.
pub data Mass { cells: List<Cell>, grains: Int, center: Vec2, inertia: F64, reach: F64 }

// The grid wraps around, so the search has to start from a place that's `near` the center.
pub fn Mass.of(piles: [Size], near: Vec2) -> Mass {
  require piles.size == grid.cell_count

  // Only these cells are ever tried for a slide, so no pile may be left out.
  claim every cell: Cell { result.cells.has(cell) == (piles[cell] > 0) }
  claim result.grains == piles.sum()

  var cells = List<Cell>(), grains = 0, moment = vec2(0, 0)
  for cell, pile in piles {
    if pile == 0 { continue }
    cells.push(cell)
    grains += pile
    moment += grid.offset(cell, near) * F64(pile)
  }

  center = near + moment / F64(max(grains, 1))
  var inertia = 0.0, reach_squared = 0.0
  for cell in cells {
    distance_squared = grid.offset(cell, center).length_squared()
    inertia += distance_squared * F64(piles[cell])
    reach_squared = max(reach_squared, distance_squared)
  }

  Mass { cells, grains, center, inertia, reach: reach_squared.sqrt() }
}

// Whether a file's mass is one that the page can run with, until the next step works it out again.
pub fn Mass.is_sound(self) -> Bool {
  @cells.size <= grid.cell_count
    and 0 <= @grains <= rubble.total
    and @center.length() <= vast
    and 0.0 <= @reach <= farthest_pile
    and 0.0 <= @inertia <= F64(rubble.total) * farthest_pile * farthest_pile
}

// So few grains don't make a moon.
pub fn Mass.is_spent(self) -> Bool { @grains < 500 }

// How tall a pile is, in cells.
pub fn height(pile: Size) -> F64 { F64(pile) / F64(grains_per_cell) }
