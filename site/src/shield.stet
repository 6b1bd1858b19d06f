// A dialog or a menu may be gone by the second half of a double click. So each press on one leaves
// an unseen shield below it for a moment, over the scene and the toolbar.
import ./geometry { Vec2, vec2 }

const double_click_ms = 500.0

// This is in pixels from the window's top left corner.
var place: Vec2? = none

pub action raise(press: PointerEvent) {
  restart if running

  @place = vec2(press.client_x, press.client_y)

  // A busy page hears of a press late, so the time runs from when it happened.
  elapsed = await Window.next_frame() - press.time_stamp
  await sleep(Duration.from_ms((double_click_ms - elapsed).to_int_clamped()))
  @place = none
}

pub view Shield() {
  at = @place else return

  // A press here doesn't move the focus, or become a tap once the shield has gone.
  <div
    class="shield"
    style.left="{at.x}px"
    style.top="{at.y}px"
    on.mousedown={event.prevent_default()}
    on.touchstart={event.prevent_default()}
  ></div>
}
