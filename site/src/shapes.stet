// The heaps that a moon can start as.
import math { tau }
import shading { noise, random }
import ./geometry { Vec2, Vec3, direction, vec2, vec3 }
import ./grid
import ./rubble { Rubble }
import ./slope { grains_per_cell }

// Each starts with a spin that it can barely stand.
pub table Shape | label: Str | spin: F64 {
  potato        | "Potato"   | 0.5
  peanut        | "Peanut"   | 0.38
  ball          | "Ball"     | 0.52
  clover        | "Clover"   | 0.42
}

// An ellipsoid whose center is on the plane of the equator.
data Lobe { center: Vec2, radii: Vec3 }
data Crater { center: Vec2, radius: F64 }

fn Shape.lobes(self) -> List<Lobe> {
  match self {
    :potato => [Lobe { center: vec2(0, 0), radii: vec3(37, 25.5, 22) }]
    :peanut => [
      Lobe { center: vec2(-15, 0), radii: vec3(27, 23, 22) },
      Lobe { center: vec2(26, 2), radii: vec3(20, 18, 17) },
    ]
    :ball => [Lobe { center: vec2(0, 0), radii: vec3(28, 28, 27) }]
    :clover => List.filled_by(3, k => {
      Lobe { center: direction(F64(k) * tau / 3.0) * 20.0, radii: vec3(19.5, 19.5, 18) }
    })
  }
}

// The seed decides where the heap's bumps and old craters are.
pub fn Shape.heap(self, seed: u16) -> Rubble {
  (lobes, craters) = (@lobes(), old_craters(seed))
  Rubble.new(cell => {
    place = grid.offset(cell, vec2(0, 0))
    bent = place + vec2(bump(place / 14.0, seed), bump(place / -14.0, seed)) * 3.5
    smooth = lobes.map(lobe => lobe.height_at(bent)).max() else 0.0
    relief = bump(place / 5.0, seed) * 0.7 + craters.sum(crater => crater.height_at(place))
    height = smooth + relief * min(smooth / 8.0, 1.0)
    (height * F64(grains_per_cell)).to_int_clamped(0, rubble.total)
  })
}

fn Lobe.height_at(self, place: Vec2) -> F64 {
  @radii.z * max(1.0 - (place - @center).over(@radii.xy()).length_squared(), 0.0).sqrt()
}

fn old_craters(seed: u16) -> List<Crater> {
  List.filled_by(9, k => {
    first = Int(seed) * 100 + k * 2
    Crater {
      center: direction(F64(k) * 2.4 + F64(random(first))) * (F64(k) + 0.4).sqrt() * 11.0,
      radius: 3.0 + F64(random(first + 1)).powi(2) * 6.0,
    }
  })
}

// A bowl with a raised rim.
fn Crater.height_at(self, place: Vec2) -> F64 {
  out = (place - @center).length() / @radius
  @radius * (min(out * out - 1.0, 0.0) * 0.36 + (-12.0 * (out - 1.0).powi(2)).exp() * 0.1)
}

// Smooth noise from -1 to 1.
fn bump(place: Vec2, seed: u16) -> F64 {
  F64(noise((place + vec2(F64(seed) * 7.3, 40.0)).to_f32())) * 2.0 - 1.0
}
