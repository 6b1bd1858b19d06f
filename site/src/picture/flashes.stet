// Draws the light of each strike: a hot core, and a ring that runs outward with the quake.
import gpu
import graphics { RenderPass }
import shading { Quad, Rgb, Vec2, exp, rgb, smoothstep }
import ../ground
import ../impact { Flash }

// A flash, as the GPU sees it.
data Burst { at: Vec2, radius: F32, age: F32 }

const reach = ground.quake_speed * impact.flash_seconds

pub fn draw(edit pass: RenderPass, flashes: [Flash]) {
  bursts = flashes.map(flash => Burst {
    at: flash.at.to_f32(),
    radius: F32(flash.radius),
    age: F32(flash.age),
  })

  pass.draw_quads(
    gpu.Buffer.of(bursts),
    :add,
    burst => Quad.square(burst.at, F32(reach)),
    (pixel, burst) => burst.light_at((pixel.position_2d() - burst.at).length()).opaque(),
  )
}

fn Burst.light_at(self, distance: F32) -> Rgb {
  core = exp(-distance / @radius * 2.2 - @age * 6) * 9
  ring = exp(-(distance - @age * F32(ground.quake_speed)).abs() * 0.9 - @age * 3.5) * @radius * 0.05
  (rgb(1, 0.6, 0.28) * core + rgb(0.6, 0.75, 1) * ring) * smoothstep(F32(reach), 0, distance)
}
