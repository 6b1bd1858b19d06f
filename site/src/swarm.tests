import ./helpers { grains_in }

type Change = push(seed: u8, is_held: Bool, is_poured: Bool) | remove(index: u8)

test "a swarm behaves as a plain list of grains does" (changes: List<Change>) {
  var packed = Swarm(), plain = List<Grain>()
  for change in changes {
    match change {
      :push(seed, is_held, is_poured) => {
        at = vec3(1, 2, 3) * F64(seed)
        grain = Grain { at, velocity: at * -5.0, look: F64(seed) / 256.0, is_held, is_poured }
        packed.push(grain)
        plain.push(grain)
      }
      :remove(index) => if not plain.is_empty() {
        packed.swap_remove(index % plain.size)
        _ = plain.swap_remove(index % plain.size)
      }
    }
  }

  expect grains_in(packed) == plain
  expect packed.poured() == plain.count(grain => grain.is_poured)
  expect packed.count(grain => grain.is_held) == plain.count(grain => grain.is_held)
}
