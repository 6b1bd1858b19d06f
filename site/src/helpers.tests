import math
import ./moon { Moon }
import ./swarm { Grain, Swarm }

pub fn run(edit moon: Moon, seconds: Int) {
  for _ in 0..seconds * 60 { moon.step() }
}

// How many grains would have to move to turn one set of piles into the other.
pub fn moved(before: [Size], after: [Size]) -> Int {
  var count = 0
  for cell, pile in before { count += max(pile - after[cell], 0) }
  count
}

pub fn grains_in(flying: Swarm) -> List<Grain> { List.filled_by(flying.size, k => flying.get(k)) }

// A still peanut that has turned an eighth of a circle. Its long axis runs from the upper left of
// the sky to the lower right, so a mix-up of the moon's places and the sky's misses it.
pub fn turned_peanut() -> Moon {
  var body = Moon(:peanut, 0.5)
  body.spin.turn(math.pi / 2.0)
  body.spin.set_rate(0.0)
  body
}
