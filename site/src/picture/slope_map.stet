// Shows which way is down. The ground is colored by the very slope that decides whether its grains
// slide, and arrows point downhill.
import gpu
import graphics { Frame, RenderPass, Texture }
import shading { Quad, Rgb, Rgba, Vec2, Vec3, rgba, saturate, smoothstep, srgb, white }
import ../geometry
import ../grid { Cell }
import ../moon { Moon }
import ../slope
import ./lens { Lens }
import ./light
import ./relief { Relief, normal_of }

// `sine` is that of the pile's slope, and `down` is the direction of gravity and spin together.
data Sounding { cell: u32, at: Vec2, sine: F32, down: Vec3 }

pub type SlopeMap { soundings: gpu.Buffer<Sounding>, sines: Texture }

pub fn SlopeMap.new(edit frame: Frame, body: Moon) -> SlopeMap {
  soundings = gpu.Buffer.of(body.mass.cells.map(cell => Sounding.of(body, cell)))
  rough = relief.render_map(edit frame, (edit pass) => {
    pass.draw_points(
      soundings,
      :replace,
      pile => (relief.map_pixel(pile.cell), rgba(pile.sine, 1, 0, 1)),
    )
  })

  sines = relief.render_map(edit frame, (edit pass) => {
    pass.fill_with_alpha(:replace, pixel => relief.blur(rough, pixel.uv))
  })

  SlopeMap { soundings, sines }
}

fn Sounding.of(body: Moon, cell: Cell) -> Sounding {
  forces = body.forces_on(cell)
  steepness = slope.steepest(body.rubble.piles, cell, forces).steepness
  down = forces.down()
  across = body.spin.to_sky(geometry.vec2(F64(down.x), F64(down.y)))
  Sounding {
    cell: u32(cell),
    at: body.spin.to_sky(body.place_of(cell)).to_f32(),
    sine: (F32(steepness) / F32(slope.sheer)).sqrt(),
    down: Vec3.of(across.to_f32(), F32(down.z)).normalize_or_zero(),
  }
}

pub fn SlopeMap.draw(self, edit pass: RenderPass, lens: Lens, relief: Relief) {
  (sines, shade) = (@sines, relief.shade)
  pass.fill_with_alpha(:alpha, pixel => {
    uv = lens.map_uv(pixel.position_2d())
    tint(sines.sample(uv), normal_of(shade.sample(uv)))
  })

  pass.draw_quads(
    @soundings,
    :alpha,
    pile => pile.arrow(normal_of(shade.sample(lens.map_uv(pile.at)))),
    (pixel, _) => white.with_alpha(arrow_cover(pixel.uv * 2 - 1)),
  )
}

// readout.css has the same colors in its key, at 0, 10, 20 and 30 degrees.
const level: Rgb = srgb(0x1b3a8c)
const gentle: Rgb = srgb(0x17948f)
const steep: Rgb = srgb(0xe3b53a)
const sliding: Rgb = srgb(0xe5392d)

// The map's second channel is the share of the neighborhood that has any grains.
fn tint(sample: Rgba, normal: Vec3) -> Rgba {
  sixths = sample.r / max(sample.g, 0.01) * 6
  color = level
    .mix(gentle, saturate(sixths))
    .mix(steep, saturate(sixths - 1))
    .mix(sliding, saturate(sixths - 2))
  (color * (0.7 + 0.35 * normal.dot(light.sun))).with_alpha(smoothstep(0.3, 0.5, sample.g) * 0.88)
}

// Every fourth cell each way has an arrow, along the part of `down` that lies in the surface.
fn Sounding.arrow(self, normal: Vec3) -> Quad {
  has_arrow = @cell % 4 == 0 and @cell / grid.width % 4 == 0
  along = @down - normal * @down.dot(normal)
  length: F32 = if has_arrow { 0.7 + saturate(along.length() * 2.5) } else { 0 }
  across = along.xy().normalize_or_zero() * length
  Quad { center: @at, across, down: across.perpendicular() * 0.5 }
}

// The arrow points along x, and fills the square from -1 to 1.
fn arrow_cover(place: Vec2) -> F32 {
  half_width = if place.x > 0.2 { 1 - place.x } else { 0.2 }
  smoothstep(-0.15, 0.15, half_width - place.y.abs()) * 0.9
}
