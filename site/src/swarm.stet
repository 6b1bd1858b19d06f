// A list of flying grains, packed as plain numbers. In a browser a list of records is scattered
// through memory, and moving and drawing 20,000 of those took most of a frame.
import bytes { Bytes }
import ./file_limits { vast }
import ./geometry { Vec3, vec3 }

// A grain in flight. It's placed against the stars, which don't turn, with the moon's center at 0.
// `look` is a number from 0 to 1 that sets it apart from the others. One in a scoop `is_held`, and
// one that a person has poured `is_poured` until its flight ends.
pub data Grain {
  at: Vec3,
  velocity: Vec3,
  look: F64 = 0.5,
  is_held: Bool = false,
  is_poured: Bool = false,
}

// Each grain takes this many numbers, in the order of Grain's fields. `is_poured` is kept apart,
// where proofs can count it.
pub const stride = 8

pub type Swarm {
  pub readonly size: Size = 0,
  pub readonly numbers: List<F32> = [],
  are_poured: List<Bool> = [],
}
  claim @numbers.size == @size * stride and @are_poured.size == @size

pub Swarm is Bytes

pub fn Swarm.new() -> Swarm { Swarm {} }

pub fn Swarm.is_empty(self) -> Bool { @size == 0 }

pub fn Swarm.poured(self) -> Int { @are_poured.count(is_poured => is_poured) }

pub fn Swarm.get(self, index: Size) -> Grain {
  first = index * stride
  Grain {
    at: vec3(@numbers[first], @numbers[first + 1], @numbers[first + 2]),
    velocity: vec3(@numbers[first + 3], @numbers[first + 4], @numbers[first + 5]),
    look: @numbers[first + 6],
    is_held: @numbers[first + 7] > 0,
    is_poured: @are_poured[index],
  }
}

pub fn Swarm.count(self, is_counted: fn(Grain) -> Bool) -> Int {
  var count = 0
  for index in 0..@size {
    if is_counted(@get(index)) { count += 1 }
  }

  count
}

// Whether a file's grains are ones that the page can run with. None may be held, since there'd be
// no hand to let it go.
pub fn Swarm.is_sound(self) -> Bool {
  @numbers.all(number => F64(number).abs() <= vast)
    and @count(grain => not grain.is_held and 0.0 <= grain.look <= 1.0) == @size
}

pub fn Swarm.set(edit self, index: Size, grain: Grain) {
  first = index * stride
  @numbers[first] = F32(grain.at.x)
  @numbers[first + 1] = F32(grain.at.y)
  @numbers[first + 2] = F32(grain.at.z)
  @numbers[first + 3] = F32(grain.velocity.x)
  @numbers[first + 4] = F32(grain.velocity.y)
  @numbers[first + 5] = F32(grain.velocity.z)
  @numbers[first + 6] = F32(grain.look)
  @numbers[first + 7] = if grain.is_held { 1 } else { 0 }
  @are_poured[index] = grain.is_poured
}

pub fn Swarm.push(edit self, grain: Grain) {
  @numbers.grow_by(stride, 0)
  @are_poured.push(false)
  @size += 1
  @set(@size - 1, grain)
}

// The last grain takes over the index of the one that's removed.
pub fn Swarm.swap_remove(edit self, index: Size) {
  require index < @size

  @set(index, @get(@size - 1))
  @size -= 1
  @numbers.truncate(@size * stride)
  @are_poured.truncate(@size)
}
