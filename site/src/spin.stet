// How the moon turns. A positive rate is clockwise on the screen, in radians a second.
import bytes { Bytes }
import math { tau }
import ./geometry { Vec2, direction, vec2 }

pub const fastest = 0.9

// `facing` is the direction of the grid's x axis against the stars.
pub type Spin { pub readonly rate: F64, pub readonly facing: Vec2 = vec2(1, 0), angle: F64 = 0.0 }
pub Spin is Bytes

pub fn Spin.new(rate: F64) -> Spin { Spin { rate } }

pub fn Spin.set_rate(edit self, rate: F64) { @rate = rate.clamp(-fastest, fastest) }

pub fn Spin.turn(edit self, seconds: F64) {
  @angle = (@angle + @rate * seconds) % tau
  @facing = direction(@angle)
}

// These turn a vector from the moon's point of view to the stars', and back.
pub fn Spin.to_sky(self, on_moon: Vec2) -> Vec2 { on_moon.rotate(@facing) }
pub fn Spin.to_moon(self, in_sky: Vec2) -> Vec2 { in_sky.rotate(vec2(@facing.x, -@facing.y)) }

// The outward acceleration that's felt by a grain which turns with the moon.
pub fn Spin.fling(self, place: Vec2) -> Vec2 { place * (@rate * @rate) }

// How fast the ground moves past this place in the sky.
pub fn Spin.ground_velocity(self, place: Vec2) -> Vec2 { vec2(-place.y, place.x) * @rate }

// Whether a file's spin is one that the page can run with. Browsers round a sine differently.
pub fn Spin.is_sound(self) -> Bool {
  @rate.abs() <= fastest and @angle.abs() <= tau and (@facing - direction(@angle)).length() < 1e-9
}
