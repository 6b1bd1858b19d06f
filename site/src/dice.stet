// Random numbers that a seed repeats. The library's generator works in 64 bits, which is slow in a
// browser, and a step here draws thousands.
import bytes { Bytes }
import math { tau }
import shading
import ./geometry { Vec2, direction }

pub type Dice { rolls: u32 }
pub Dice is Bytes

pub fn Dice.new(seed: u16) -> Dice { Dice { rolls: u32(seed) << 16 } }

// A number that's at least 0 and less than 1.
pub fn Dice.roll(edit self) -> F64 {
  @rolls = @rolls +% 1
  F64(shading.random(@rolls))
}

pub fn Dice.between(edit self, low: F64, high: F64) -> F64 { low + (high - low) * @roll() }

pub fn Dice.below(edit self, limit: Size) -> Int { (@roll() * F64(limit)).to_int_clamped() }

// Any place within 1 of the origin.
pub fn Dice.in_disc(edit self) -> Vec2 {
  angle = @roll() * tau
  direction(angle) * @roll().sqrt()
}
