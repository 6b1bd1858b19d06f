// What a person does to the moon with the pointer. Places here are in the sky.
import ./geometry { Vec2 }
import ./moon { Moon }

// A hand circles far faster than a moon can turn. One full circle adds a fifth of a radian a
// second.
const gearing = 0.032

// A pointer that's pressed.
pub type Hand { pub readonly at: Vec2 }

pub fn Hand.press(at: Vec2) -> Hand { Hand { at } }

pub fn Hand.move(edit self, edit body: Moon, to: Vec2) {
  swept = @at.cross(to).atan2(@at.dot(to))
  body.spin.set_rate(body.spin.rate + swept * gearing)
  @at = to
}
