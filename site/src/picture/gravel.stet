// Draws the grains in flight, and the haze of sunlit dust around them.
import gpu
import graphics { Frame, RenderPass, Texture }
import shading {
  Quad, Rgb, Vec2, Vec3, fract, rgb, saturate, sin, smoothstep, transparent, vec2, vec3,
}
import ../flight
import ../moon { Moon }
import ../swarm { Swarm }
import ./lens { Lens }
import ./light
import ./relief { Relief }

// A flying grain, as the GPU sees it.
data Speck { at: Vec3, velocity: Vec2, look: F32 }

pub type Gravel { specks: gpu.Buffer<Speck>, haze: Texture }

// The haze is so soft that a small texture is enough, whatever the window's size.
const haze_pixels = 256
const haze_radius = 6.0

pub fn Gravel.new(edit frame: Frame, moon: Moon, lens: Lens) -> Gravel {
  specks = unpack(moon.rubble.flying)
  haze = frame.render_to_texture(haze_pixels, haze_pixels, transparent, (edit pass) => {
    pass.camera = lens.camera
    pass.draw_quads(
      specks,
      :add,
      speck => Quad.square(speck.at.xy(), haze_radius),
      (pixel, speck) => {
        nearness = saturate(1 - (pixel.uv * 2 - 1).length_squared())
        speck.dust_color().with_alpha(nearness.powi(4) * 0.0035 * speck.presence())
      },
    )
  })

  Gravel { specks, haze }
}

// The swarm's numbers are sent as they are, and the GPU unpacks them.
fn unpack(flying: Swarm) -> gpu.Buffer<Speck> {
  numbers = gpu.Buffer.of(flying.numbers)
  gpu.Buffer.filled_by(flying.size, index => {
    grain = numbers.items()[index * swarm.stride..]
    Speck {
      at: vec3(grain[0], grain[1], grain[2]),
      velocity: vec2(grain[3], grain[4]),
      look: grain[6],
    }
  })
}

// A grain fades as it nears escape, so that none is seen to vanish.
fn Speck.presence(self) -> F32 {
  smoothstep(F32(flight.escape_distance), F32(flight.escape_distance * 0.7), @at.length())
}

// Dust is golden near the moon, and blue where it has spread.
fn Speck.dust_color(self) -> Rgb {
  rgb(1.2, 0.62, 0.26).mix(rgb(0.25, 0.55, 1.4), smoothstep(42, 85, @at.length()))
}

pub fn Gravel.draw_haze(self, edit pass: RenderPass) {
  haze = @haze
  pass.fill_with_alpha(
    :add,
    pixel => (light.expose(haze.sample(pixel.uv).rgb() * 2) * 0.5).opaque(),
  )
}

pub fn Gravel.draw_grains(self, edit pass: RenderPass, lens: Lens, relief: Relief) {
  form = relief.form
  pass.draw_quads(
    @specks,
    :alpha,
    speck => speck.streak(lens),
    (pixel, speck) => {
      is_behind_moon = speck.at.z < 0 and form.sample(lens.map_uv(pixel.position_2d())).b > 0.5
      if is_behind_moon { return none }

      // A grain tumbles as it goes, and so it glints.
      glint = 0.75 + 0.35 * sin((speck.at.x + speck.at.y) * 0.6 + speck.look * 900)
      rock = rgb(0.07, 0.04, 0.03).mix(rgb(0.7, 0.72, 0.8), fract(speck.look * 313).powi(2))
      lit = rock * (light.sunlight * (glint * speck.sunshine(form, lens)) + light.planetshine)
      cover = smoothstep(1, 0.25, (pixel.uv * 2 - 1).length()) * (0.55 + 0.45 * speck.look)
      light.expose(lit).with_alpha(cover * speck.presence())
    },
  )
}

// Most grains are fine, and a few are coarse.
fn Speck.streak(self, lens: Lens) -> Quad {
  radius = lens.pixel * 0.8 + 0.03 + fract(@look * 71).powi(24) * 0.26
  Quad.stroke(@at.xy() - @velocity * 0.012, @at.xy(), radius)
}

fn Speck.sunshine(self, form: Texture, lens: Lens) -> F32 {
  var clearance: F32 = 9
  for k in 1..8 {
    place = @at + light.sun * (F32(k) * 7)
    clearance = min(clearance, place.z.abs() - form.sample(lens.map_uv(place.xy())).r)
  }

  smoothstep(-2, 0, clearance)
}
