// What a shader needs to know to place things in the picture.
import shading { Camera2d, Vec2, vec2 }
import ../grid
import ../world { World }

// `pixel` is a pixel's width in cells. `facing` and `center` are the moon's. `time` starts over
// each hour, so that an F32 keeps it exact enough.
pub data Lens { camera: Camera2d, pixel: F32, facing: Vec2, center: Vec2, time: F32 }

pub fn Lens.new(world: World, width: Int, height: Int) -> Lens {
  pixel = F32(2.0 * world.view_radius / F64(min(width, height)))
  size = vec2(F32(width), F32(height)) * pixel
  Lens {
    camera: Camera2d { top_left: size / -2, size },
    pixel,
    facing: world.moon.spin.facing.to_f32(),
    center: world.moon.mass.center.to_f32(),
    time: F32(world.time % 3600.0),
  }
}

pub fn Lens.to_sky(self, on_moon: Vec2) -> Vec2 { on_moon.rotate(@facing) }
pub fn Lens.to_moon(self, in_sky: Vec2) -> Vec2 { in_sky.rotate(vec2(@facing.x, -@facing.y)) }

// The place on the grid that's seen at this place in the sky.
pub fn Lens.on_grid(self, in_sky: Vec2) -> Vec2 { @to_moon(in_sky) + @center }

// Where to sample a texture that has a pixel for each cell. A far place is first brought in to the
// map's empty margin, or it would wrap around and find a second moon.
pub fn Lens.map_uv(self, in_sky: Vec2) -> Vec2 {
  near = in_sky / max(@to_moon(in_sky).max_abs_component() / F32(grid.width / 2), 1)
  (@on_grid(near) + 0.5) / F32(grid.width)
}
