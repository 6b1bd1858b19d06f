// The toolbar and the keys. They leave orders here, which the world takes once a frame.
import icons { Icon }
import widgets/menus
import widgets/shortcuts
import ./geometry { Vec2, vec2 }
import ./shapes { Shape }
import ./spin
import ./world { Order }

var orders: List<Order> = []

// The pointer that's pressed. Any other finger is ignored until this one lifts.
var pressed_id: Int? = none

pub fn take_orders() -> List<Order> { replace(edit @orders, []) }

fn place_of(event: PointerEvent) -> Vec2 {
  size = vec2(event.width, event.height)
  (vec2(event.x, event.y) * 2.0 - size) / max(min(size.x, size.y), 1.0)
}

pub fn press(event: PointerEvent) {
  if event.button != 0 or @pressed_id is not none { return }
  @pressed_id = event.id
  @orders.push(:press(place_of(event)))
}

pub fn move(event: PointerEvent) {
  if @pressed_id == event.id { @orders.push(:move(place_of(event))) }
}

pub fn release(event: PointerEvent) {
  if @pressed_id != event.id { return }
  @pressed_id = none
  @orders.push(:release)
}

type Key = clockwise | counterclockwise

const keys: List<shortcuts.Command<Key>> = [
  shortcuts.Command { id: :clockwise, label: "Spin more clockwise", keys: "right" },
  shortcuts.Command { id: :counterclockwise, label: "Spin more counterclockwise", keys: "left" },
]

var listener = shortcuts.Listener()

pub fn hear_key(event: KeyEvent) {
  key = @listener.press(event, keys) else return
  match key {
    :clockwise => @orders.push(:nudge_spin(0.02))
    :counterclockwise => @orders.push(:nudge_spin(-0.02))
  }
}

fn start_over(shape: Shape) { @orders.push(:start_over(shape, u16(Random.below(1000)))) }

pub view Toolbar(rate: F64) {
  <div class="toolbar">
    <label class="spin">
      "Spin"
      <input
        type="range"
        min={-spin.fastest}
        max={spin.fastest}
        step="0.01"
        value={rate}
        on.input={@orders.push(:set_spin(value))}
      />
    </label>
    <menus.Menu class="ghost">
      view label() { <Icon name={icons.sparkles}/> "New moon" }
      for shape in Shape.all {
        <menus.MenuItem on.click={start_over(shape)}>{shape.label}</menus.MenuItem>
      }
    </menus.Menu>
  </div>
}
