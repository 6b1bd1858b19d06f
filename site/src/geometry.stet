// The simulation's vectors. Lengths are in cells and times in seconds. x runs right, y runs down,
// and z runs up the spin axis toward the viewer.
import vectors

pub type Vec2 = vectors.Vec2<F64>
pub type Vec3 = vectors.Vec3<F64>

pub fn vec2(x: F64, y: F64) -> Vec2 { Vec2 { x, y } }
pub fn vec3(x: F64, y: F64, z: F64) -> Vec3 { Vec3 { x, y, z } }

// The vector of length 1 that's this many radians clockwise from the x axis.
pub fn direction(angle: F64) -> Vec2 { vec2(angle.cos(), angle.sin()) }
