// A small picture of a moon, for the shelf. It's painted on the CPU, so it needs no place in a
// file.
import ./geometry { Vec2, Vec3, vec2, vec3 }
import ./grid
import ./mass
import ./moon { Moon }

// It's this many pixels wide and high.
pub const side = 128

// These follow the scene's, but are softer, so that the night side's outline shows.
const sun = vec3(-0.6, -0.35, 0.72)
const space = vec3(3, 4, 12)
const weathered = vec3(205, 140, 95)
const fresh = vec3(245, 240, 232)

// Red, green, blue and alpha for each pixel. The moon faces as it does in the sky, and fills the
// picture however small it is.
pub fn paint(body: Moon) -> List<u8> {
  radius = max(body.mass.reach, 8.0) + 2.0
  var pixels = List<u8>()
  for row in 0..side {
    for column in 0..side {
      in_sky = (vec2(F64(column), F64(row)) * (2.0 / F64(side - 1)) - vec2(1, 1)) * radius
      color = color_at(body, in_sky)
      for part in [color.x, color.y, color.z, 255.0] {
        pixels.push(u8(part.to_int_clamped(0, 255)))
      }
    }
  }

  pixels
}

fn color_at(body: Moon, in_sky: Vec2) -> Vec3 {
  cell = body.pile_at(in_sky) else return space
  fall = vec2(drop(body, cell, :west, :east), drop(body, cell, :north, :south))
  normal = Vec3.of(body.spin.to_sky(fall), 2.0).normalize_or_zero()
  rock = weathered.mix(fresh, body.ground.patches[cell].freshness.powi(2))
  rock * (0.3 + 0.7 * max(normal.dot(sun), 0.0))
}

// How far the ground falls, from a cell's neighbor on one side to that on the other.
fn drop(body: Moon, cell: grid.Cell, from: grid.Heading, to: grid.Heading) -> F64 {
  piles = body.rubble.piles
  mass.height(piles[grid.neighbor(cell, from)]) - mass.height(piles[grid.neighbor(cell, to)])
}
