test "each number below a limit comes up about as often, and no other does" (seed: u16) {
  var dice = Dice(seed), counts = List.filled(5, 0)
  for _ in 0..5000 { counts[dice.below(5)] += 1 }
  expect counts.all(count => 800 < count < 1200)
}
