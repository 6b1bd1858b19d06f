// The page: on each frame it passes requests to the world, steps it, draws it and reads it out.
import browser
import gpu
import graphics
import widgets/dialog
import ./choices
import ./controls { Toolbar }
import ./ground { GroundKind }
import ./hand { Hand }
import ./hint
import ./history { History }
import ./impact
import ./kept
import ./moon { Moon }
import ./moon_file
import ./pace { Pace }
import ./picture/scene { Scene }
import ./press { Cross }
import ./reading { Reading }
import ./readout { Readout }
import ./requests
import ./rubble { Rubble }
import ./shelf { Shelf }
import ./shield { Shield }
import ./world { World }

// Whatever the page does, a grain leaves its pile only by the slide rule, a scoop or a strike.
claim never uses Rubble.slide except [Moon.try_slide]
claim never uses Rubble.launch except [Moon.throw]
claim never uses Moon.throw except [Moon.try_slide, Hand.dig, impact.strike]
claim never uses Rubble.new except [Moon.new]
claim never uses Rubble.restore except [moon_file.read]

// A grain is counted as escaped only when it's far away, or the sky is crowded.
claim never uses Rubble.lose except [Moon.fly, Moon.thin_the_sky]

// Only Keep and Delete write to the browser's storage, and Delete asks first.
claim never uses Storage.set except [kept.add, kept.delete]
claim before kept.delete(_) { dialog.confirm returned true }

var screen: HTMLCanvasElement? = none
var has_gpu: Bool? = none

// Numbers that changed at every frame would be no easier to read, and would cost a layout each.
const reading_ms = 60.0
var latest: Reading? = none
var can_undo = false
var last_read_at = -F64.infinity()

// The toolbar keeps no choice of its own, so it can't show one ground while the moon has another.
var ground_kind: GroundKind? = none

// A browser may take its GPU away, as after a long sleep, and then have none for a while.
task find_gpu {
  loop {
    @has_gpu = await gpu.start()
    if @has_gpu == true {
      await gpu.lost()
      @has_gpu = none
    }

    await sleep(2s)
  }
}

// The world keeps nothing on the GPU, so it just waits while there's none.
task play {
  run while @screen is some(canvas)

  var history = History(World(:potato, 1)), pace = Pace(), scene = Scene()
  var last_frame = await Window.next_frame()
  loop {
    now = await Window.next_frame()
    elapsed = (now - replace(edit last_frame, now)) / 1000.0
    was_asked = requests.pass_to(edit history)
    update_controls(history.world)
    if @has_gpu != true {
      scene = Scene()
      continue
    }

    if not (choices.is_paused or shelf.is_open) { pace.catch_up(elapsed, () => history.step()) }
    graphics.resize_to_display(canvas)
    scene.draw(history.world, canvas, choices.shows_slopes)
    update_reading(history, now, was_asked)
  }
}

// These follow the world on every frame, even while there's no GPU.
fn update_controls(world: World) {
  shelf.follow(world)
  hint.follow(world)
  @ground_kind = world.moon.ground.kind
}

// What a person has asked for shows at once. `now` is the frame's time, in milliseconds.
fn update_reading(history: History, now: F64, was_asked: Bool) {
  if was_asked or now - @last_read_at >= reading_ms {
    (@latest, @can_undo, @last_read_at) = (Reading.of(history.world), history.can_undo(), now)
  }
}

view Page() {
  <main class="dark" on.keydown={controls.hear_key(event)}>
    <canvas
      role="img"
      aria-label="A small moon of loose rubble, spinning in space. Drag around it to change its spin."
      on.mount={@screen = element}
      on.pointerdown={press.pointer_down(event)}
      on.pointermove={press.pointer_move(event)}
      on.pointerup={press.pointer_up(event)}
      on.pointercancel={press.pointer_up(event)}
    ></canvas>
    <header class="title">
      <h1>"Spinning a Rubble Moon"</h1>
      <p>"Its own shape and spin decide which way is down."</p>
    </header>
    if @latest is some(latest) and @ground_kind is some(ground_kind) {
      <Cross/>
      <Readout reading={latest} shows_slopes={choices.shows_slopes}/>
      <Toolbar rate={latest.rate} ground_kind={ground_kind} can_undo={@can_undo}/>
    }
    <Shield/>
    if shelf.is_open { <Shelf/> }
    if @has_gpu == false {
      <p class="no-gpu">"This page needs a browser with WebGPU."</p>
    }
  </main>
}
