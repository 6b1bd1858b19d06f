// The light that everything in the picture shares: a low, warm sun at the upper left, and the blue
// shine of a planet at the lower right.
import shading { Rgb, Vec3, exp, rgb, saturate, vec3 }

pub const sun = vec3(-0.76, -0.44, 0.48)
pub const sunlight = rgb(3.8, 3.25, 2.6)

const planet = vec3(0.78, 0.58, 0.22)
pub const planetshine = rgb(0.12, 0.27, 0.55)
const starlight = rgb(0.035, 0.045, 0.085)

// The light that falls on a surface. `sunny` is 0 in shadow and 1 out of it.
pub fn on_surface(normal: Vec3, sunny: F32) -> Rgb {
  // Rough ground shades itself, so it dims faster than a smooth ball as the sun gets low.
  facing_sun = saturate(normal.dot(sun))
  sunlight * (facing_sun * facing_sun.sqrt() * sunny)
    + planetshine * saturate(normal.dot(planet))
    + starlight
}

// Lets bright colors fade gently to white.
pub fn expose(color: Rgb) -> Rgb { color.map(amount => 1 - exp(-amount)) }
