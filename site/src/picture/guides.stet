// Draws the marks that explain the spin: the dotted line where it cancels gravity, and the wheel
// that a dragging pointer turns.
import gpu
import graphics { RenderPass }
import math { tau }
import shading { Quad, Rgba, Vec2, exp, fract, rgb, saturate, smoothstep }
import ../geometry
import ../moon { Moon }
import ./lens { Lens }

pub const gold = rgb(0.89, 0.48, 0.13)
const dot_count = 120

pub fn draw_balance_line(edit pass: RenderPass, body: Moon, lens: Lens) {
  var dots = List<Vec2>()
  for k in 0..dot_count {
    outward = geometry.direction(F64(k) * tau / F64(dot_count))
    distance = body.balance_distance(outward) else continue
    dots.push(body.spin.to_sky(outward * distance).to_f32())
  }

  radius = 0.1 + lens.pixel * 1.2
  pass.draw_quads(
    gpu.Buffer.of(dots),
    :alpha,
    dot => Quad.square(dot, radius),
    (pixel, _) => gold.with_alpha(smoothstep(1, 0.3, (pixel.uv * 2 - 1).length()) * 0.6),
  )
}

// `rate` is the moon's, and `pointer` is where the wheel is held.
pub fn draw_wheel(edit pass: RenderPass, pointer: Vec2, rate: F32, lens: Lens) {
  pass.fill_with_alpha(:alpha, pixel => wheel_at(pixel.position_2d(), pointer, rate, lens))
}

// A thin circle, with chevrons near the pointer that sharpen as the moon turns faster.
fn wheel_at(place: Vec2, pointer: Vec2, rate: F32, lens: Lens) -> Rgba {
  off_rim = (place.length() - pointer.length()).abs()
  along = pointer.cross(place).atan2(pointer.dot(place) + 0.001) * pointer.length()
  rim = saturate(1 - off_rim / lens.pixel) * 0.15
  stripe = (fract((along + off_rim * rate * 2.5) / 4 + 0.5) - 0.5).abs()
  chevrons =
    smoothstep(0.16, 0.09, stripe) * smoothstep(1.7, 1.5, off_rim) * exp(-along * along / 350)
  gold.with_alpha(max(rim, chevrons))
}
