import ./moon { Moon }
import ./swarm { Grain, Swarm }

pub fn run(edit moon: Moon, seconds: Int) {
  for _ in 0..seconds * 60 { moon.step() }
}

// How many grains would have to move to turn one set of piles into the other.
pub fn moved(before: [Size], after: [Size]) -> Int {
  var count = 0
  for cell, pile in before { count += max(pile - after[cell], 0) }
  count
}

pub fn grains_in(flying: Swarm) -> List<Grain> { List.filled_by(flying.size, k => flying.get(k)) }
