// A strike by something small and fast. It adds no grain of its own, but blasts a crater's worth
// into flight, and shakes the whole moon.
import ./file_limits { vast }
import ./geometry { Vec2, Vec3 }
import ./moon { Moon }

// The light of a strike. `age` is in seconds.
pub data Flash { at: Vec2, radius: F64, age: F64 = 0.0 }

pub const flash_seconds = 1.4

// Each flash is drawn over most of the window. To have this many takes over 200 strikes a second.
const most_flashes = 300

// Whether a file's flashes are ones that the page can run with.
pub fn are_sound(flashes: [Flash]) -> Bool {
  flashes.size <= most_flashes and flashes.all(flash => {
    flash.at.length() <= vast and 1.0 <= flash.radius <= 10.0 and 0.0 <= flash.age <= flash_seconds
  })
}

// Digs a crater at this place in the sky. A strike that misses the moon does nothing.
pub fn strike(edit body: Moon, at: Vec2, radius: F64) -> Flash? {
  twist = body.dice.between(0.0, 100.0)
  var has_hit = false
  for _ in 0..(radius.powi(3) * 7.0).to_int_clamped() {
    aside = body.dice.in_disc() * 0.8 + body.dice.in_disc() * 0.3
    cell = body.pile_at(at + aside * radius) else continue

    // Without a head start, most of the gravel would hit the crater's own wall.
    body.throw(
      cell,
      kick(body.up_at(cell), aside, twist, body.dice.roll()),
      head_start: radius * 0.7,
    )
    has_hit = true
  }

  if not has_hit { return none }
  body.shake(at, min(radius / 7.0, 1.0))
  Flash { at, radius }
}

// Gravel leaves in a cone, and faster in some directions than in others, so that it lands in rays.
fn kick(up: Vec3, aside: Vec2, twist: F64, luck: F64) -> Vec3 {
  angle = aside.y.atan2(aside.x)
  ray = (0.5 + 0.3 * (angle * 11.0 + twist).sin() + 0.2 * (angle * 4.0 - twist).sin()).powi(2)
  (up + Vec3.of(aside * 0.6 + aside.normalize_or_zero() * 0.5, 0.0))
    * (8.0 + luck * (3.0 + 22.0 * ray))
}
