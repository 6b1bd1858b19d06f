// The backdrop: stars, the galaxy, the sun's glare and the ringed planet that the moon belongs to.
// None of it moves, so it's painted once for each size of window.
import graphics { Extent, Sampler, Texture }
import shading {
  Rgb, Vec2, Vec3, black, direction, exp, floor, noise, random, rgb, saturate, smoothstep,
  transparent, vec2,
}
import ./light

// Places here are measured from the window's middle, and its nearest edge is 1 away.
pub fn paint(width: Extent, height: Extent) -> Texture {
  pixel_size = 2 / F32(min(width, height))
  corner = vec2(F32(width), F32(height)) * (pixel_size / 2)
  graphics.create_texture_by_drawing(
    width,
    height,
    transparent,
    sampler: Sampler { mipmaps: false, repeats: false },
    (edit pass) => {
      pass.fill(pixel => {
        place = (pixel.uv * 2 - 1) * corner
        space = galaxy(place)
          + stars(place, 9, pixel_size)
          + stars(place, 37, pixel_size) * min(0.00015 / pixel_size, 0.07)
        from_planet = (place - vec2(corner.x - 0.42, 0.35 + corner.y * 0.25)) / planet_radius
        light.expose(
          with_planet(space, from_planet, pixel_size / planet_radius) + glare(place, corner)
        )
      })
    },
  )
}

fn clouds(place: Vec2) -> F32 {
  var sum: F32 = 0, weight: F32 = 0.5, at = place
  for _ in 0..6 {
    sum += noise(at) * weight
    at = at.rotate(vec2(1.6, 1.2)) + 5
    weight /= 2
  }

  sum
}

fn galaxy(place: Vec2) -> Rgb {
  aside = place.dot(vec2(0.5, 0.86)) + 0.1 + (clouds(place * 1.3) - 0.5) * 0.7
  band = exp(-aside * aside * 4)
  dust_lanes = smoothstep(0.3, 0.7, clouds(place * 3.2 + 7))
  glow = rgb(0.003, 0.008, 0.02).mix(rgb(0.018, 0.009, 0.022), clouds(place * 2 + 3) * band)
  rgb(0.0008, 0.0012, 0.004) + glow * (band * (0.2 + dust_lanes * 1.2))
}

// One star in each square of a grid, most of them faint.
fn stars(place: Vec2, density: F32, pixel_size: F32) -> Rgb {
  square = (place * density).map(floor)
  seed = (square.x * 4 + square.y * 4096 + density).to_int_clamped()
  star = (square + vec2(random(seed), random(seed +% 1)) * 0.7 + 0.15) / density
  distance = (place - star).length() / max(pixel_size * 0.8, 0.0014)
  color = rgb(1, 0.75, 0.5).mix(rgb(0.55, 0.75, 1.2), random(seed +% 2))
  color * (exp(-distance * distance) * random(seed +% 3).powi(6) * 1.2)
}

fn glare(place: Vec2, corner: Vec2) -> Rgb {
  sunward = light.sun.xy().normalize_or_zero()
  to_edge = min(corner.x / -sunward.x, corner.y / -sunward.y)
  distance = (place - sunward * (to_edge + 0.25)).length()
  rgb(0.3, 0.13, 0.045) * exp(-distance * 4.2)
}

const planet_radius: F32 = 0.17

// The planet's north pole, which its rings lie at right angles to.
const pole = shading.vec3(-0.37, -0.88, 0.3)

// Here, places are in the planet's radii from its center.
fn with_planet(space: Rgb, place: Vec2, pixel_size: F32) -> Rgb {
  surface = Vec3.of(place, saturate(1 - place.length_squared()).sqrt())
  globe = smoothstep(1 + pixel_size, 1 - pixel_size, place.length())
  ring = Vec3.of(place, -place.dot(pole.xy()) / pole.z)
  ring_cover = ring_density(ring.length()) * (if ring.z > surface.z { 1 } else { 1 - globe })
  space.mix(globe_color(surface), globe).mix(ring_color(ring), ring_cover)
}

fn globe_color(surface: Vec3) -> Rgb {
  latitude = surface.dot(pole) + clouds(surface.xy() * 4) * 0.05
  bands = rgb(0.015, 0.1, 0.33).mix(rgb(0.2, 0.5, 0.62), clouds(vec2(latitude * 6, 2)))
  haze = rgb(0.1, 0.25, 0.5) * (1 - surface.z).powi(3)
  (bands + haze) * (saturate(surface.dot(light.sun) + 0.05).powi(2) + 0.006)
}

fn ring_density(distance: F32) -> F32 {
  span = smoothstep(1.3, 1.45, distance) * smoothstep(2.25, 2.15, distance)
  gap = smoothstep(0.02, 0.06, (distance - 1.9).abs())
  span * gap * (0.25 + 0.55 * noise(vec2(distance * 14, 0)))
}

fn ring_color(ring: Vec3) -> Rgb {
  from_shadow = ring - light.sun * min(ring.dot(light.sun), 0)
  black.mix(rgb(0.17, 0.2, 0.26), smoothstep(0.96, 1.04, from_shadow.length()))
}
