// The moon, and all that happens to it.
import ./moon { Moon }
import ./shapes { Shape }

// `view_radius` is how many cells there are from the middle of the window to its nearest edge.
pub type World {
  pub readonly moon: Moon,
  pub readonly view_radius: F64 = 56.0,
  pub readonly time: F64 = 0.0,
}

pub fn World.new(shape: Shape, seed: u16) -> World { World { moon: Moon(shape, 0.5, seed) } }

pub fn World.step(edit self) {
  @time += moon.step_seconds
  @moon.step()
}
