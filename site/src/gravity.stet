// A coarse gravity field, worked out from the heap itself. Each block of cells is lumped into one
// upright rod, the rods' pulls are added up at each node of a lattice, and places between the nodes
// get a blend. Places here turn with the moon, and are measured from its center.
import bytes { Bytes }
import math { pi }
import ./geometry { Vec2, Vec3, vec2, vec3 }
import ./grid
import ./mass { Mass }
import ./rubble
import ./slope { grains_per_cell }

// A perfect ball of rubble would shed from its equator at this many radians a second.
pub const ball_limit = 0.75

// The pull of one grain and its mirror image, from one cell away.
const grain_pull = ball_limit * ball_limit * 3.0 / (4.0 * pi) * 2.0 / F64(grains_per_cell)

// The lattice runs this far from the center in x and y. It needs no nodes below the equator.
pub const extent = 64
const spacing = 4
const across = 2 * extent / spacing + 1
const layers = 11
const node_count = across * across * layers
const blocks = grid.width / spacing

// A rod stands for a whole block, so its pull is blurred over about half of one.
const blur = 2.0

data Rod { at: Vec2, height: F64, grains: F64 }

pub type Field { nodes: List<Vec3>, rods: List<Rod> = [], grains: F64 = 0.0, next_row: Int = 0 }
pub Field is Bytes

pub fn Field.new(piles: [Size], moon_mass: Mass) -> Field {
  var field = Field { nodes: List.filled(node_count, vec3(0, 0, 0)) }
  for _ in 0..across { field.follow_piles(piles, moon_mass) }
  field
}

// Whether a file's gravity is one that the page can run with. Its rods only matter for the rows
// that they have yet to renew, so those are worked out and judged too.
pub fn Field.is_sound(self) -> Bool {
  if @nodes.size != node_count or @rods.size > blocks * blocks { return false }
  if not (0 <= @next_row < across and 0.0 <= @grains <= F64(rubble.total)) { return false }
  var renewed = copy self
  while renewed.next_row != 0 { renewed.renew_next_row() }
  @nodes.all(is_sound_pull) and renewed.nodes.all(is_sound_pull)
}

// All the grains there are can't pull half this hard, or away from the equator. A pull that did
// could overflow the whole numbers in which the slope of a tall pile is measured.
fn is_sound_pull(pull: Vec3) -> Bool { pull.length() <= 40.0 and pull.z <= 0.0 }

// The heap changes slowly, so each step renews one row, and the whole field takes half a second.
// The piles are lumped into rods afresh before the first row.
pub fn Field.follow_piles(edit self, piles: [Size], moon_mass: Mass) {
  if @next_row == 0 {
    (@rods, @grains) = (lump(piles, moon_mass), F64(moon_mass.grains))
  }

  @renew_next_row()
}

// Sums the pulls of the rods as they stand, at each node of the next row.
fn Field.renew_next_row(edit self) {
  y = F64(@next_row * spacing - extent)
  for column in 0..across {
    for layer in 0..layers {
      place = vec3(F64(column * spacing - extent), y, F64(layer * spacing))
      @nodes[(@next_row * across + column) * layers + layer] = pull_of(@rods, place)
    }
  }

  @next_row = (@next_row + 1) % across
}

fn lump(piles: [Size], moon_mass: Mass) -> List<Rod> {
  var rods = List.filled(blocks * blocks, Rod { at: vec2(0, 0), height: 0.0, grains: 0.0 })
  for cell in moon_mass.cells {
    edit rod = rods[cell / grid.width / spacing * blocks + cell % grid.width / spacing]
    rod.grains += F64(piles[cell])
    share = F64(piles[cell]) / rod.grains
    rod.at = rod.at.mix(grid.offset(cell, moon_mass.center), share)
    rod.height += (mass.height(piles[cell]) - rod.height) * share
  }

  rods.filter(rod => rod.grains > 0.0)
}

// Each rod runs from its height above the equator to as far below it.
fn pull_of(rods: [Rod], place: Vec3) -> Vec3 {
  var x = 0.0, y = 0.0, z = 0.0
  for rod in rods {
    (dx, dy) = (rod.at.x - place.x, rod.at.y - place.y)
    aside_squared = dx * dx + dy * dy + blur * blur
    (over_top, over_bottom) = (place.z - rod.height, place.z + rod.height)
    near_top = 1.0 / (aside_squared + over_top * over_top).sqrt()
    near_bottom = 1.0 / (aside_squared + over_bottom * over_bottom).sqrt()
    density = rod.grains / (2.0 * rod.height)
    sideways = density * (over_bottom * near_bottom - over_top * near_top) / aside_squared
    x += dx * sideways
    y += dy * sideways
    z += density * (near_bottom - near_top)
  }

  vec3(x, y, z) * grain_pull
}

// The acceleration of a grain at this place. Beyond the lattice, the moon pulls as a point would.
pub fn Field.at(self, place: Vec3) -> Vec3 {
  x = (place.x + F64(extent)) / F64(spacing)
  y = (place.y + F64(extent)) / F64(spacing)
  z = place.z.abs() / F64(spacing)
  is_inside = 0.0 <= x < F64(across - 1) and 0.0 <= y < F64(across - 1) and z < F64(layers - 1)
  if not is_inside {
    distance_squared = place.length_squared()
    return place * (-grain_pull * @grains / (distance_squared * distance_squared.sqrt()))
  }

  corner = (y.to_int_clamped() * across + x.to_int_clamped()) * layers + z.to_int_clamped()
  (east, south, up) = (x - x.floor(), y - y.floor(), z - z.floor())
  pull = @blend(corner, east, up).mix(@blend(corner + across * layers, east, up), south)
  vec3(pull.x, pull.y, if place.z < 0.0 { -pull.z } else { pull.z })
}

// Blends four nodes of one row.
fn Field.blend(self, corner: Int, east: F64, up: F64) -> Vec3 {
  western = @nodes[corner].mix(@nodes[corner + 1], up)
  eastern = @nodes[corner + layers].mix(@nodes[corner + layers + 1], up)
  western.mix(eastern, east)
}
