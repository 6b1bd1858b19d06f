// The light that everything in the picture shares: a low, warm sun at the upper left, and the blue
// shine of a planet at the lower right.
import shading { Rgb, Vec3, exp, rgb, saturate, vec3 }

pub const sun = vec3(-0.72, -0.42, 0.55)
pub const sunlight = rgb(3.3, 2.85, 2.3)

const planet = vec3(0.78, 0.58, 0.22)
const planetshine = rgb(0.14, 0.36, 0.8)
const starlight = rgb(0.07, 0.085, 0.14)

// The light that falls on a surface. `sunny` is 0 in shadow and 1 out of it.
pub fn on_surface(normal: Vec3, sunny: F32) -> Rgb {
  sunlight * (saturate(normal.dot(sun)) * sunny)
    + planetshine * saturate(normal.dot(planet))
    + starlight
}

// Lets bright colors fade gently to white.
pub fn expose(color: Rgb) -> Rgb { color.map(amount => 1 - exp(-amount)) }
