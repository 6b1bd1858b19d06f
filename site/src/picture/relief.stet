// Turns the piles into maps of the moon's form and shadows, and draws its soil from them.
import gpu
import graphics { Frame, RenderPass, Sampler, Texture }
import shading {
  Quad, Rgb, Rgba, Vec2, Vec3, noise, rgb, rgba, saturate, smoothstep, transparent, vec2,
}
import ../grid
import ../mass
import ../moon { Moon }
import ./lens { Lens }
import ./light

// One pile, as the GPU sees it. `at` is its place in the sky.
pub data Tile { cell: u32, at: Vec2, height: F32, freshness: F32, looseness: F32, flow: Vec2 }

// Both maps have a pixel for each cell. `form` holds the height, the freshness, and how much of the
// neighborhood has any grains. `shade` holds the normal's x and y in the sky, the sun's share, and
// the open sky's.
pub data Relief { tiles: gpu.Buffer<Tile>, form: Texture, shade: Texture }

pub const wrapping = Sampler { mipmaps: false, srgb: false }
const texel: F32 = 1 / F32(grid.width)

pub fn Relief.new(edit frame: Frame, moon: Moon, lens: Lens) -> Relief {
  tiles = gpu.Buffer.of(moon.mass.cells.map(cell => Tile.of(moon, cell)))
  piles = render_map(edit frame, (edit pass) => {
    pass.draw_points(
      tiles,
      :replace,
      tile => (map_pixel(tile.cell), rgba(tile.height, tile.freshness, 1, 1)),
    )
  })

  form = render_map(edit frame, (edit pass) => {
    pass.fill_with_alpha(:replace, pixel => blur(piles, pixel.uv))
  })

  shade = render_map(edit frame, (edit pass) => {
    pass.fill_with_alpha(:replace, pixel => shade_at(form, pixel.uv, lens))
  })

  Relief { tiles, form, shade }
}

fn Tile.of(moon: Moon, cell: grid.Cell) -> Tile {
  patch = moon.ground.patches[cell]
  Tile {
    cell: u32(cell),
    at: moon.spin.to_sky(moon.place_of(cell)).to_f32(),
    height: F32(mass.height(moon.rubble.piles[cell])),
    freshness: F32(patch.freshness),
    looseness: F32(patch.looseness),
    flow: moon.spin.to_sky(patch.flow).to_f32(),
  }
}

pub fn render_map(edit frame: Frame, draw: fn(edit RenderPass)) -> Texture {
  frame.render_to_texture(grid.width, grid.width, transparent, draw, sampler: wrapping)
}

pub fn map_pixel(cell: u32) -> Vec2 { vec2(F32(cell % grid.width), F32(cell / grid.width)) + 0.5 }

pub fn blur(map: Texture, uv: Vec2) -> Rgba {
  (falling, rising) = (vec2(0.5, 0.5) * texel, vec2(0.5, -0.5) * texel)
  (
    map.sample(uv + falling) + map.sample(uv - falling) + map.sample(uv + rising)
      + map.sample(uv - rising)
  ) / 4
}

fn shade_at(form: Texture, uv: Vec2, lens: Lens) -> Rgba {
  (east, south) = (vec2(texel, 0), vec2(0, texel))
  fall = vec2(
    form.sample(uv - east).r - form.sample(uv + east).r,
    form.sample(uv - south).r - form.sample(uv + south).r,
  )
  normal = Vec3.of(lens.to_sky(fall), 2).normalize_or_zero()

  // A hollow lies below the ground around it, and sees less of the sky.
  around = form.sample(uv - east * 3).r
    + form.sample(uv + east * 3).r
    + form.sample(uv - south * 3).r
    + form.sample(uv + south * 3).r
  openness = smoothstep(2.2, -0.6, around / 4 - form.sample(uv).r)
  rgba(normal.x, normal.y, sunshine_at(form, uv, lens), 0.35 + 0.65 * openness)
}

// Walks toward the sun, to see how narrowly the ray clears the ground.
fn sunshine_at(form: Texture, uv: Vec2, lens: Lens) -> F32 {
  sunward = lens.to_moon(light.sun.xy()) * texel
  start = form.sample(uv).r + 0.4
  var clearance: F32 = 1
  for k in 1..25 {
    distance = F32(k) * (1 + F32(k) * 0.05)
    ground = form.sample(uv + sunward * distance).r
    clearance = min(clearance, (start + light.sun.z * distance - ground) / distance)
  }

  smoothstep(-0.1, 0.14, clearance)
}

// The way that the ground faces, from a pixel of the `shade` map.
pub fn normal_of(shade: Rgba) -> Vec3 {
  Vec3.of(shade.rg(), saturate(1 - shade.rg().length_squared()).sqrt())
}

// Weathered rock is dark and rusty, and fresh rock is pale. `tint` picks among the kinds of each.
pub fn rock_color(freshness: F32, tint: F32) -> Rgb {
  weathered = rgb(0.15, 0.074, 0.042).mix(rgb(0.105, 0.084, 0.078), tint)
  fresh = rgb(0.56, 0.5, 0.43).mix(rgb(0.36, 0.5, 0.72), tint)
  weathered.mix(fresh, freshness * freshness)
}

pub fn Relief.draw_soil(self, edit pass: RenderPass, lens: Lens, reach: F32) {
  (form, shade) = (@form, @shade)
  pass.draw_quads(
    gpu.Buffer.of([reach + 2]),
    :alpha,
    radius => Quad.square(Vec2.zero(), radius),
    (pixel, _) => {
      uv = lens.map_uv(pixel.position_2d())
      soil_at(lens.on_grid(pixel.position_2d()), form.sample(uv), shade.sample(uv))
    },
  )
}

fn soil_at(place: Vec2, form: Rgba, shade: Rgba) -> Rgba? {
  if form.b < 0.2 { return none }
  grit = vec2(noise(place * 2.7), noise(place * 2.7 + 31)) - 0.5
  normal = (normal_of(shade) + Vec3.of(grit * 0.7, 0)).normalize_or_zero()
  color = rock_color(form.g / form.b, noise(place * 0.11)) * light.on_surface(normal, shade.b)
  light.expose(color * (shade.a * 0.85)).with_alpha(smoothstep(0.45, 0.6, form.b + grit.x * 0.4))
}
