// The press on the scene, by a pointer or by the keys at the cross. There's only one at a time.
import icons { Icon }
import ./choices
import ./geometry { Vec2, vec2 }
import ./requests { give }

// Any other finger is ignored until this one lifts.
type Presser = pointer(id: Int) | keyboard
var presser: Presser? = none
pub live is_by_pointer = @presser is some(:pointer(_))

// Where the keyboard uses the tool. It's only there once a key has asked for it.
var cross: Vec2? = none
const cross_step = 0.1

fn start(by: Presser, at: Vec2) {
  @presser = by
  choices.end_pause()
  give(:press(at, choices.tool))
}

fn release(by: Presser) {
  if @presser != by { return }
  @presser = none
  give(:release)
}

// Ends any press, as letting go would.
pub fn let_go() {
  if @presser is some(by) { release(by) }
}

// Ends any press without telling the world, for when a moon with no hand on it is coming back.
pub fn forget() { @presser = none }

fn place_of(event: PointerEvent) -> Vec2 {
  size = vec2(event.width, event.height)
  (vec2(event.x, event.y) * 2.0 - size) / max(min(size.x, size.y), 1.0)
}

pub fn pointer_down(event: PointerEvent) {
  if event.button != 0 { return }
  release(:keyboard)
  @cross = none
  if @presser is none { start(:pointer(event.id), place_of(event)) }
}

pub fn pointer_move(event: PointerEvent) {
  if @presser == Presser.pointer(event.id) { give(:move(place_of(event))) }
}

pub fn pointer_up(event: PointerEvent) { release(:pointer(event.id)) }

// One press of the key takes hold and the next lets go, so that nobody has to hold it down while
// they move the cross. A strike is over at once.
pub fn use_tool_at_cross() {
  if @presser is not none { return release(:keyboard) }
  at = @cross else vec2(0, 0)
  @cross = at
  start(:keyboard, at)
  if choices.tool is :strike { release(:keyboard) }
}

pub fn move_cross(way: Vec2) {
  wanted = (@cross else vec2(0, 0)) + way * cross_step
  to = vec2(wanted.x.clamp(-1.0, 1.0), wanted.y.clamp(-1.0, 1.0))
  @cross = to
  if @presser == Presser.keyboard { give(:move(to)) }
}

pub view Cross() {
  at = @cross else return

  <div class="cross" style.translate="{at.x * 50.0}vmin {at.y * 50.0}vmin">
    <Icon name={icons.crosshair}/>
  </div>
}
