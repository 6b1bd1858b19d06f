// The toolbar and the keys. They leave requests here, which the world takes once a frame.
import icons { Icon }
import widgets/menus
import widgets/shortcuts
import widgets/tooltips
import ./about { About }
import ./geometry { Vec2, vec2 }
import ./ground { GroundKind }
import ./hand { Tool }
import ./hint { Hint, Pour }
import ./history { Request }
import ./shapes { Shape }
import ./shield
import ./spin
import ./world { Order, World }

var requests: List<(Request, MonotonicTime)> = []
var tool = Tool.scoop
pub var shows_slopes = false
pub var is_paused = false

// What's pressed on the scene. Any other finger is ignored until this one lifts.
type Presser = pointer(id: Int) | keyboard
var presser: Presser? = none

// Where the keyboard uses the tool. It's only there once a key has asked for it.
var cross: Vec2? = none
const cross_step = 0.1

// Where a pointer holds the slider's thumb, and since when. Otherwise the thumb follows the moon.
data HeldThumb { rate: F64, since: MonotonicTime }
var held_thumb: HeldThumb? = none

// The hint, and what the latest frame told it of the world.
var shown_hint = Hint()
var has_gravel = true
var pour = Pour.not_pouring

// While the shelf is open, the moon stands still. `present` is a copy of it, from the next frame
// on.
pub var is_shelf_open = false
pub var present: World? = none

// A name is typed at once only after K, since on a phone that would bring up a keyboard.
pub var was_opened_by_key = false

pub fn take_requests() -> List<(Request, MonotonicTime)> { replace(edit @requests, []) }

fn ask(take request: Request) { @requests.push((request, Clock.monotonic())) }
fn give(order: Order) { ask(:order(order)) }

fn place_of(event: PointerEvent) -> Vec2 {
  size = vec2(event.width, event.height)
  (vec2(event.x, event.y) * 2.0 - size) / max(min(size.x, size.y), 1.0)
}

fn start_press(by: Presser, at: Vec2) {
  (@presser, @is_paused) = (by, false)
  give(:press(at, @tool))
}

fn end_press(by: Presser) {
  if @presser != by { return }
  @presser = none
  give(:release)
}

pub fn press(event: PointerEvent) {
  if event.button != 0 { return }
  end_press(:keyboard)
  @cross = none
  if @presser is none { start_press(:pointer(event.id), place_of(event)) }
}

pub fn move(event: PointerEvent) {
  if @presser == Presser.pointer(event.id) { give(:move(place_of(event))) }
}

pub fn release(event: PointerEvent) { end_press(:pointer(event.id)) }

// One press of the key takes hold and the next lets go, so that nobody has to hold it down while
// they move the cross. A strike is over at once.
fn use_tool_at_cross() {
  if @presser is not none { return end_press(:keyboard) }
  at = @cross else vec2(0, 0)
  @cross = at
  start_press(:keyboard, at)
  if @tool is :strike { end_press(:keyboard) }
}

fn move_cross(way: Vec2) {
  wanted = (@cross else vec2(0, 0)) + way * cross_step
  to = vec2(wanted.x.clamp(-1.0, 1.0), wanted.y.clamp(-1.0, 1.0))
  @cross = to
  if @presser == Presser.keyboard { give(:move(to)) }
}

// The moon that comes back has no hand on it, so a pointer that's still down has nothing to let go.
fn undo() {
  @presser = none
  ask(:undo)
}

fn open_shelf(by_key: Bool) {
  if @presser is some(by) { end_press(by) }
  @held_thumb = none
  (@is_shelf_open, @was_opened_by_key) = (true, by_key)
}

pub fn close_shelf() { (@is_shelf_open, @present) = (false, none) }

// The page calls this once it has passed on every request, so any press is over.
pub fn show_to_shelf(world: World) {
  if @is_shelf_open and @present is none { @present = world }
}

pub fn open_moon(take kept: World) {
  close_shelf()
  ask(:open(kept))
}

type Key =
  | choose(Tool)
  | use_tool
  | aim(way: Vec2)
  | clockwise
  | counterclockwise
  | next_ground
  | slopes
  | pause
  | undo
  | shelf

const keys: List<shortcuts.Command<Key>> = [
  shortcuts.Command { id: :choose(:scoop), label: "Scoop", keys: "1" },
  shortcuts.Command { id: :choose(:pour), label: "Pour", keys: "2" },
  shortcuts.Command { id: :choose(:strike), label: "Strike", keys: "3" },
  shortcuts.Command { id: :use_tool, label: "Use the tool at the cross, or let go", keys: "x" },
  shortcuts.Command { id: :aim(vec2(-1, 0)), label: "Move the cross left", keys: "shift+left" },
  shortcuts.Command { id: :aim(vec2(1, 0)), label: "Move the cross right", keys: "shift+right" },
  shortcuts.Command { id: :aim(vec2(0, -1)), label: "Move the cross up", keys: "shift+up" },
  shortcuts.Command { id: :aim(vec2(0, 1)), label: "Move the cross down", keys: "shift+down" },
  shortcuts.Command { id: :clockwise, label: "Spin more clockwise", keys: "right" },
  shortcuts.Command { id: :counterclockwise, label: "Spin more counterclockwise", keys: "left" },
  shortcuts.Command { id: :next_ground, label: "Choose the next ground", keys: "g" },
  shortcuts.Command { id: :slopes, label: "Show or hide the slopes", keys: "s" },
  shortcuts.Command { id: :pause, label: "Pause or play", keys: "p" },
  shortcuts.Command { id: :undo, label: "Undo", keys: "mod+z" },
  shortcuts.Command { id: :shelf, label: "Open the shelf", keys: "k" },
]

var listener = shortcuts.Listener()

pub fn hear_key(event: KeyEvent) {
  key = @listener.press(event, keys) else return
  match key {
    :choose(chosen) => choose_tool(chosen)
    :use_tool => if not event.repeat { use_tool_at_cross() }
    :aim(way) => move_cross(way)
    :clockwise => give(:nudge_spin(0.02))
    :counterclockwise => give(:nudge_spin(-0.02))
    :next_ground => if not event.repeat { give(:next_ground) }
    :slopes => @shows_slopes = not @shows_slopes
    :pause => @is_paused = not @is_paused
    :undo => undo()
    :shelf => open_shelf(by_key: true)
  }
}

fn start_over(shape: Shape) { give(:start_over(shape, u16(Random.below(1000)))) }

pub fn show_to_hint(world: World) {
  (@has_gravel, @pour) = (world.moon.rubble.escaped > 0, Pour.of(world))
  update_hint()
}

fn choose_tool(chosen: Tool) {
  @tool = chosen
  update_hint()
}

fn update_hint() {
  @shown_hint.update(@tool, @has_gravel, @pour, Clock.monotonic())
}

pub view Cross() {
  at = @cross else return

  <div class="cross" style.translate="{at.x * 50.0}vmin {at.y * 50.0}vmin">
    <Icon name={icons.crosshair}/>
  </div>
}

view ToolButton(choice: Tool, children: view()) {
  <button aria-pressed={@tool == choice} on.click={choose_tool(choice)}>children()</button>
}

view GroundChoice(chosen: GroundKind) {
  <div class="ground" role="group" aria-label="Ground">
    <span aria-hidden="true">"Ground"</span>
    <div class="segmented">
      for kind in GroundKind.all {
        // A browser sends no click for a second finger, while the first is on the scene.
        <button
          aria-pressed={kind == chosen}
          on.click={give(:set_ground(kind))}
          on.pointerdown={if @presser is some(:pointer(_)) { give(:set_ground(kind)) }}
        >
          {kind.label}
        </button>
      }
    </div>
  </div>
}

fn hold_thumb(rate: F64) { @held_thumb = HeldThumb { rate, since: Clock.monotonic() } }

fn move_thumb(rate: F64) {
  if @held_thumb is not none { hold_thumb(rate) }
  give(:set_spin(rate))
}

// The moon's spin can drift while the thumb is held still, so letting go sets it again. That has
// the time of the last move, so that Undo takes back the two together.
fn let_go_of_thumb(moon_rate: F64) {
  held = @held_thumb.take() else return
  if held.rate != moon_rate { @requests.push((:order(:set_spin(held.rate)), held.since)) }
}

view SpinSlider(rate: F64) {
  thumb = @held_thumb?.rate else rate

  <label class="spin">
    "Spin"
    <input
      type="range"
      min={-spin.fastest}
      max={spin.fastest}
      step="0.01"
      value={thumb}
      on.pointerdown={if event.button == 0 { hold_thumb(rate) }}
      on.input={move_thumb(value)}
      on.pointerup={let_go_of_thumb(rate)}
      on.pointercancel={let_go_of_thumb(rate)}
    />
  </label>
}

pub view Toolbar(rate: F64, ground_kind: GroundKind, can_undo: Bool) {
  <div class="toolbar">
    <p class="hint">
      {@shown_hint.wording.words}<br/>"Drag around it to change its spin."
    </p>
    <div class="segmented tools" role="group" aria-label="Tool">
      <ToolButton choice={:scoop}><Icon name={icons.shovel}/>"Scoop"</ToolButton>
      <ToolButton choice={:pour}><Icon name={icons.mountain}/>"Pour"</ToolButton>
      <ToolButton choice={:strike}><Icon name={icons.zap}/>"Strike"</ToolButton>
    </div>
    <GroundChoice chosen={ground_kind}/>
    <SpinSlider rate={rate}/>
    <label class="switch">
      <input type="checkbox" role="switch" checked={edit @shows_slopes}/>"Slopes"
    </label>
    <menus.Menu class="ghost">
      view label() { <Icon name={icons.sparkles}/> "New moon" }
      for shape in Shape.all {
        <menus.MenuItem on.pointerdown={shield.raise(event)} on.click={start_over(shape)}>
          {shape.label}
        </menus.MenuItem>
      }
    </menus.Menu>
    <div class="icons">
      <UndoButton can_undo={can_undo}/>
      <ShelfButton/>
      <PauseButton/>
      <AboutButton/>
    </div>
    <tooltips.Tooltips/>
  </div>
}

view UndoButton(can_undo: Bool) {
  <button
    class="ghost icon"
    aria-label="Undo"
    data-tip="Undo"
    disabled={not can_undo}
    on.click={undo()}
  >
    <Icon name={icons.undo_2}/>
  </button>
}

view ShelfButton() {
  <button
    class="ghost icon"
    aria-label="Shelf"
    data-tip="Shelf"
    on.click={open_shelf(by_key: false)}
  >
    <Icon name={icons.library}/>
  </button>
}

view PauseButton() {
  label = if @is_paused { "Play" } else { "Pause" }

  <button
    class="ghost icon"
    aria-label={label}
    data-tip={label}
    on.click={@is_paused = not @is_paused}
  >
    <Icon name={if @is_paused { icons.play } else { icons.pause }}/>
  </button>
}

view AboutButton() {
  var is_open = false

  <button class="ghost icon" aria-label="About" data-tip="About" on.click={@is_open = true}>
    <Icon name={icons.info}/>
  </button>
  if @is_open {
    <About on.close={@is_open = false}><shortcuts.Sheet commands={keys}/></About>
  }
}
