// The grid of cells that turns with the moon. Its edges wrap around, so every cell has eight
// neighbors, and a moon that's rebuilt on one side again and again never meets a wall.
import ./geometry { Vec2, vec2 }
import ./slide_rule

pub const width = 160
pub const cell_count = width * width

pub type Cell = Int where 0 <= it < cell_count

pub table Heading | dx: Int | dy: Int {
  east            | 1       | 0
  southeast       | 1       | 1
  south           | 0       | 1
  southwest       | -1      | 1
  west            | -1      | 0
  northwest       | -1      | -1
  north           | 0       | -1
  northeast       | 1       | -1
}

pub fn cell_at(column: Int, row: Int) -> Cell {
  row.floor_mod(width) * width + column.floor_mod(width)
}

pub fn neighbor(cell: Cell, heading: Heading) -> Cell {
  claim result != cell
  claim result == slide_rule.beside(cell, heading)

  cell_at(cell % width + heading.dx, cell / width + heading.dy)
}

pub fn nearest(place: Vec2) -> Cell {
  cell_at(place.x.round().to_int_clamped(), place.y.round().to_int_clamped())
}

// The shortest way from `origin` to the middle of a cell, which may cross an edge.
pub fn offset(cell: Cell, origin: Vec2) -> Vec2 {
  vec2(shortest(F64(cell % width) - origin.x), shortest(F64(cell / width) - origin.y))
}

fn shortest(length: F64) -> F64 { length - (length / F64(width) + 0.5).floor() * F64(width) }
