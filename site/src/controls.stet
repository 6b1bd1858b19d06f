// The toolbar and the keys.
import icons { Icon }
import widgets/menus
import widgets/shortcuts
import widgets/tooltips
import ./about { About }
import ./choices
import ./geometry { Vec2, vec2 }
import ./ground { GroundKind }
import ./hand { Tool }
import ./hint { HintText }
import ./press
import ./requests { ask, give }
import ./shapes { Shape }
import ./shelf
import ./shield
import ./slider { SpinSlider }

fn choose_tool(chosen: Tool) {
  choices.set_tool(chosen)
  hint.refresh()
}

fn start_over(shape: Shape) { give(:start_over(shape, u16(Random.below(1000)))) }

fn undo() {
  press.forget()
  ask(:undo)
}

type Key =
  | choose(Tool)
  | use_tool
  | aim(way: Vec2)
  | clockwise
  | counterclockwise
  | next_ground
  | slopes
  | pause
  | undo
  | shelf

const keys: List<shortcuts.Command<Key>> = [
  shortcuts.Command { id: :choose(:scoop), label: "Scoop", keys: "1" },
  shortcuts.Command { id: :choose(:pour), label: "Pour", keys: "2" },
  shortcuts.Command { id: :choose(:strike), label: "Strike", keys: "3" },
  shortcuts.Command { id: :use_tool, label: "Use the tool at the cross, or let go", keys: "x" },
  shortcuts.Command { id: :aim(vec2(-1, 0)), label: "Move the cross left", keys: "shift+left" },
  shortcuts.Command { id: :aim(vec2(1, 0)), label: "Move the cross right", keys: "shift+right" },
  shortcuts.Command { id: :aim(vec2(0, -1)), label: "Move the cross up", keys: "shift+up" },
  shortcuts.Command { id: :aim(vec2(0, 1)), label: "Move the cross down", keys: "shift+down" },
  shortcuts.Command { id: :clockwise, label: "Spin more clockwise", keys: "right" },
  shortcuts.Command { id: :counterclockwise, label: "Spin more counterclockwise", keys: "left" },
  shortcuts.Command { id: :next_ground, label: "Choose the next ground", keys: "g" },
  shortcuts.Command { id: :slopes, label: "Show or hide the slopes", keys: "s" },
  shortcuts.Command { id: :pause, label: "Pause or play", keys: "p" },
  shortcuts.Command { id: :undo, label: "Undo", keys: "mod+z" },
  shortcuts.Command { id: :shelf, label: "Open the shelf", keys: "k" },
]

var listener = shortcuts.Listener()

pub fn hear_key(event: KeyEvent) {
  key = @listener.press(event, keys) else return
  match key {
    :choose(chosen) => choose_tool(chosen)
    :use_tool => if not event.repeat { press.use_tool_at_cross() }
    :aim(way) => press.move_cross(way)
    :clockwise => give(:nudge_spin(0.02))
    :counterclockwise => give(:nudge_spin(-0.02))
    :next_ground => if not event.repeat { give(:next_ground) }
    :slopes => choices.toggle_slopes()
    :pause => choices.toggle_pause()
    :undo => undo()
    :shelf => shelf.open(by_key: true)
  }
}

view ToolButton(choice: Tool, children: view()) {
  <button aria-pressed={choices.tool == choice} on.click={choose_tool(choice)}>children()</button>
}

view GroundChoice(chosen: GroundKind) {
  <div class="ground" role="group" aria-label="Ground">
    <span aria-hidden="true">"Ground"</span>
    <div class="segmented">
      for kind in GroundKind.all {
        // A browser sends no click for a second finger, while the first is on the scene.
        <button
          aria-pressed={kind == chosen}
          on.click={give(:set_ground(kind))}
          on.pointerdown={if press.is_by_pointer { give(:set_ground(kind)) }}
        >
          {kind.label}
        </button>
      }
    </div>
  </div>
}

pub view Toolbar(rate: F64, ground_kind: GroundKind, can_undo: Bool) {
  <div class="toolbar">
    <HintText class="hint"/>
    <div class="segmented tools" role="group" aria-label="Tool">
      <ToolButton choice={:scoop}><Icon name={icons.shovel}/>"Scoop"</ToolButton>
      <ToolButton choice={:pour}><Icon name={icons.mountain}/>"Pour"</ToolButton>
      <ToolButton choice={:strike}><Icon name={icons.zap}/>"Strike"</ToolButton>
    </div>
    <GroundChoice chosen={ground_kind}/>
    <SpinSlider class="spin" rate={rate}/>
    <label class="switch">
      <input
        type="checkbox"
        role="switch"
        checked={choices.shows_slopes}
        on.change={choices.toggle_slopes()}
      />
      "Slopes"
    </label>
    <menus.Menu class="ghost">
      view label() { <Icon name={icons.sparkles}/> "New moon" }
      for shape in Shape.all {
        <menus.MenuItem on.pointerdown={shield.raise(event)} on.click={start_over(shape)}>
          {shape.label}
        </menus.MenuItem>
      }
    </menus.Menu>
    <div class="icons">
      <UndoButton can_undo={can_undo}/>
      <ShelfButton/>
      <PauseButton/>
      <AboutButton/>
    </div>
    <tooltips.Tooltips/>
  </div>
}

view UndoButton(can_undo: Bool) {
  <button
    class="ghost icon"
    aria-label="Undo"
    data-tip="Undo"
    disabled={not can_undo}
    on.click={undo()}
  >
    <Icon name={icons.undo_2}/>
  </button>
}

view ShelfButton() {
  <button
    class="ghost icon"
    aria-label="Shelf"
    data-tip="Shelf"
    on.click={shelf.open(by_key: false)}
  >
    <Icon name={icons.library}/>
  </button>
}

view PauseButton() {
  label = if choices.is_paused { "Play" } else { "Pause" }

  <button class="ghost icon" aria-label={label} data-tip={label} on.click={choices.toggle_pause()}>
    <Icon name={if choices.is_paused { icons.play } else { icons.pause }}/>
  </button>
}

view AboutButton() {
  var is_open = false

  <button class="ghost icon" aria-label="About" data-tip="About" on.click={@is_open = true}>
    <Icon name={icons.info}/>
  </button>
  if @is_open {
    <About on.close={@is_open = false}><shortcuts.Sheet commands={keys}/></About>
  }
}
