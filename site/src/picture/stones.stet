// Draws the stones that lie on the soil, and those that tumble down a landslide.
//
// They have no state. Each cell is imagined to have stones buried at every depth, and the height of
// its pile says which of them shows. So a landslide sinks some stones and brings others to light.
import graphics { Fragment, RenderPass, Texture }
import math { tau }
import shading {
  Quad, Rgba, Vec2, Vec3, direction, floor, fract, mix, noise, random, rgba, saturate, smoothstep,
  vec2,
}
import ./lens { Lens }
import ./light
import ./relief { Relief, Tile }

// `share` is the share of cells that show a stone of this grade.
data Grade { salt: u32, share: F32, smallest: F32, largest: F32 }

const grades = [
  Grade { salt: 1, share: 0.9, smallest: 0.22, largest: 0.55 },
  Grade { salt: 2, share: 0.15, smallest: 0.5, largest: 1.2 },
  Grade { salt: 3, share: 0.012, smallest: 1.3, largest: 3.2 },
]

// `facing` is the direction that the stone is turned to. One with no radius isn't drawn.
data Stone { at: Vec2, radius: F32, facing: Vec2, freshness: F32, seed: u32 }

pub fn draw(edit pass: RenderPass, relief: Relief, lens: Lens) {
  shade = relief.shade
  for grade in grades {
    pass.draw_quads(
      relief.tiles,
      :premultiplied,
      tile => resting(tile, grade, lens).quad(),
      (pixel, tile) => resting(tile, grade, lens).color_at(pixel, shade, lens),
    )
  }

  pass.draw_quads(
    relief.tiles,
    :premultiplied,
    tile => tumbling(tile, lens).quad(),
    (pixel, tile) => tumbling(tile, lens).color_at(pixel, shade, lens),
  )
}

fn pick(seed: u32, which: u32) -> F32 { random(seed *% 32 +% which) }

fn resting(tile: Tile, grade: Grade, lens: Lens) -> Stone {
  column = tile.cell *% 4 +% grade.salt
  depth = tile.height / (grade.largest * 2.5) + random(column)
  seed = column *% 613 +% u32.wrap(floor(depth).to_int_clamped())
  bared = smoothstep(0, 0.15, fract(depth)) * smoothstep(1, 0.85, fract(depth))
  radius = mix(grade.smallest, grade.largest, pick(seed, 1).powi(2)) * bared

  // Stones crowd into fields, and leave smooth ground between where the moon's form shows.
  crowding = 0.15 + 1.4 * smoothstep(0.3, 0.75, noise(relief.map_pixel(tile.cell) * 0.12))
  rattle = direction(lens.time * 26 + pick(seed, 4) * tau) * (tile.looseness * 0.14)
  Stone {
    at: tile.at + rattle + lens.to_sky(vec2(pick(seed, 2), pick(seed, 3)) - 0.5),
    radius: if pick(seed, 0) < grade.share * crowding {
      min(radius, 0.3 + tile.height * 0.3)
    } else {
      0
    },
    facing: lens.to_sky(direction(pick(seed, 4) * tau)),
    freshness: tile.freshness * mix(1, pick(seed, 5), saturate(radius * 0.7)),
    seed,
  }
}

// Each cell that grains are leaving rolls a stone after them, over and over.
fn tumbling(tile: Tile, lens: Lens) -> Stone {
  seed = tile.cell *% 4
  progress = fract(lens.time * (1.3 + pick(seed, 0)) + pick(seed, 2))
  vigor = smoothstep(0.2, 1.5, tile.flow.length())
  Stone {
    at: tile.at + tile.flow.normalize_or_zero() * (progress * 3.6 - 1.8),
    radius: (0.25 + pick(seed, 1).powi(3) * 0.5) * vigor * saturate(progress * (1 - progress) * 7),
    facing: direction(progress * 5),
    freshness: 0.55 + 0.45 * pick(seed, 5),
    seed,
  }
}

// The quad has room for the stone's shadow.
fn Stone.quad(self) -> Quad {
  Quad.square(@at - light.sun.xy() * (@radius * 0.6), @radius * 2)
}

fn Stone.color_at(self, pixel: Fragment, shade_map: Texture, lens: Lens) -> Rgba {
  radius = max(@radius, 0.001)
  place = (pixel.position_2d() - @at) / radius
  shade = shade_map.sample(lens.map_uv(@at))
  facet = @facet_at(place)
  cover = saturate((1 - facet.out) * radius / lens.pixel + 0.5)

  // A large stone stands tall enough to catch the sun a little way into the night.
  sunny = shade_map.sample(lens.map_uv(pixel.position_2d() + light.sun.xy() * radius * 1.5)).b
  grit = noise(place.rotate(vec2(@facing.x, -@facing.y)) * radius * 2.4 + 9)
  normal = (relief.normal_of(shade) + Vec3.of(facet.tilt, 0.1)).normalize_or_zero()
  rock = relief.rock_color(@freshness, pick(@seed, 6)) * (0.55 + pick(@seed, 7) * 0.8 + grit * 0.5)
  color = light.expose(rock * light.on_surface(normal, sunny) * shade.a) * cover

  shadow = smoothstep(1.25, 0.75, (place + light.sun.xy() * 0.85).length()) * (0.3 + 0.55 * shade.b)
  rgba(color.r, color.g, color.b, mix(shadow, 1, cover))
}

// `out` is 0 at a stone's middle and 1 at its edge. `tilt` is the way that the face there leans.
data Facet { out: F32, tilt: Vec2 }

// A stone has six sloping sides of uneven size, around a flattish top.
fn Stone.facet_at(self, place: Vec2) -> Facet {
  var facet = Facet { out: 0, tilt: Vec2.zero() }
  for side in 0..6 {
    outward = direction((F32(side) + pick(@seed, u32(10 + side)) * 0.7) * tau / 6).rotate(@facing)
    out = place.dot(outward) / (0.62 + 0.4 * pick(@seed, u32(20 + side)))
    if out > facet.out { facet = Facet { out, tilt: outward * 1.1 } }
  }

  top = (vec2(pick(@seed, 8), pick(@seed, 9)) - 0.5).rotate(@facing)
  side_share = smoothstep(0.45, 0.62, facet.out - place.dot(top) * 0.7)
  Facet { out: facet.out, tilt: (top * 0.7).mix(facet.tilt, side_share) }
}
