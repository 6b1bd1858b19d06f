// The hint over the toolbar: what it says, and when it may change.
import ./choices
import ./hand { Tool }
import ./world { World }

table Wording | words: Str {
  scoop       | "Hold on the moon to scoop it, then drop the gravel or fling it."
  pour        | "Hold on the moon to pour escaped gravel, or drag away to put it in orbit."
  no_gravel   | "There's no escaped gravel left to pour. Fling some away, or spin it off."
  sky_full    | "The sky is full. Pouring will go on when there's room."
  strike      | "Tap the moon to blast a crater and shake its slopes loose."
}

type Pour = not_pouring | pouring | waiting

fn Pour.of(world: World) -> Pour {
  held = world.hand else return :not_pouring
  if held.gesture is not :using(:pour) { return :not_pouring }
  if held.waits_for_room(world.moon) { :waiting } else { :pouring }
}

table wording_for(tool: Tool, has_gravel: Bool, pour: Pour) -> Wording {
  _       | _     | :waiting => :sky_full
  :scoop  | _     | _        => :scoop
  :pour   | true  | _        => :pour
  :pour   | false | _        => :no_gravel
  :strike | _     | _        => :strike
}

const time_to_read = 1s

type Hint { wording: Wording = :scoop, changed_at: MonotonicTime = MonotonicTime.distant_past() }

fn Hint.new() -> Hint { Hint {} }

// A pour can run out of room or gravel many times a second, so then each wording stays to be read.
// `now` is by the clock, since the moon's own time stops for a pause.
fn Hint.update(edit self, tool: Tool, has_gravel: Bool, pour: Pour, now: MonotonicTime) {
  // During a pour, no wording goes within a second of when it came.
  spec is_read = now - old @changed_at >= 1s
  claim @changed_at == if @wording != old @wording { now } else { old @changed_at }
  claim if @wording != old @wording { is_read or pour is :not_pouring }

  // After that second, or once the pour is over, it says that the sky is full just if a pour waits.
  claim if is_read or pour is :not_pouring { (@wording is :sky_full) == (pour is :waiting) }

  wanted = wording_for(tool, has_gravel, pour)
  may_change = pour is :not_pouring or now - @changed_at >= time_to_read
  if may_change and wanted != @wording { (@wording, @changed_at) = (wanted, now) }
}

// The hint that's on the page, and what it knows of the latest frame's world.
var shown_hint = Hint()
var world_has_gravel = true
var world_pour = Pour.not_pouring

pub fn follow(world: World) {
  (@world_has_gravel, @world_pour) = (world.moon.rubble.escaped > 0, Pour.of(world))
  refresh()
}

// A change of tool calls this too, so that its hint needn't wait for a frame.
pub fn refresh() {
  @shown_hint.update(choices.tool, @world_has_gravel, @world_pour, Clock.monotonic())
}

pub view HintText(...p) {
  <p ...>{@shown_hint.wording.words}<br/>"Drag around it to change its spin."</p>
}
