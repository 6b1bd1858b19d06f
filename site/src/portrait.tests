import ./helpers { turned_peanut }
import ./rubble { Rubble }
import ./shapes { Shape }

// Whether each pixel shows rock.
fn outline(body: Moon) -> List<Bool> { paint(body).chunks(4).map(pixel => pixel[0] > 40) }

test "any two shapes differ in over a tenth of the picture" {
  outlines = Shape.all.map(shape => outline(Moon(shape, 0.0)))
  for later in 0..4 {
    for earlier in 0..later {
      differences = List.filled_by(side * side, k => outlines[earlier][k] != outlines[later][k])
      expect differences.count(differs => differs) * 10 > side * side
    }
  }
}

test "a moon faces as it does in the sky" {
  rock = outline(turned_peanut())
  expect rock[96 * side + 96] and rock[36 * side + 36]
  expect not rock[32 * side + 96] and not rock[96 * side + 32]
}

test "a moon that's gone leaves only space" {
  expect not outline(Moon.of(Rubble.new(_ => 0), 0.0, 1)).has(true)
}
